The Wexcombe Courier
The new gas lamps in Market Street were tried on Saturday, before a large crowd and in spite of a light[slight] rain. The Mayor, who was to light[ignite] the first of them, did so at the third attempt, and is expected to recover his eyebrows. The light[illumination] is very white and steady. Several persons were seen reading this newspaper by it, and one has since written to point out an error.

At the Petty Sessions, Josiah Crabbe, grocer, was fined ten shillings for giving light[weight] weight. The matter came to light[insight] when a customer's child removed a piece of putty from beneath the scale, and ate it. The Bench remarked that the penalty was a light[slight] one, and that it had itself been buying sugar there for years.

Lost, between the church and the Three Tuns, a light[pale] brown terrier, answering to nothing. He was last seen by the light[illumination] of the new lamps, going in the direction of the butcher's. The finder will be rewarded, and warned.

The carrier's cart was overturned at Dean Corner on Tuesday night, having met the doctor's gig, which showed no light[illumination]. The damage was light, and the doctor, being on the spot, sent in his account the next morning.

The harvest is nearly in. Barley is reported light on the upper farms, but the wheat is the best for some seasons, and the men have been carting as long as the light lasts. The supper will be held in the tithe barn on the ninth. Those attending are asked to bring their own mugs, and on no account to light their pipes near the straw.
