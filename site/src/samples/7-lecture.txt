A Lecture on Seedlings
Ladies and gentlemen, I have here two pots of beans, sown on the same day. The first has stood in the light[illumination], and is short, dark and sturdy. The second has been kept in my wardrobe. You will observe that it is a yard long and of a very light[pale] yellow, and that it cannot stand up. It has spent all that it had in looking for a window.

If we dry them both and put them in the balance, the tall one proves surprisingly light[weight]. It weighs less, indeed, than the bean from which it grew. The other has gained; and since the soil has lost almost nothing, we must conclude that it has built itself out of air, water and light[illumination].

Now, if the gentleman by the door will kindly light[ignite] the lamp, I will show you a third. This was raised in a box with a single hole, and has bent towards the light[illumination] as you see. But how does it know? I made a number of little caps out of tinfoil, so light[weight] that they could be no burden, and set one on the tip of each shoot. Those shoots grew straight up, although the light[illumination] fell full upon their stems. It is the tip that sees, then, and the stem that obeys.

What passes between them I cannot tell you. A light[slight] touch does not disturb it, and a red light hardly wakes it. I had a theory, which was a great comfort to me for eleven years, and which rested, as I found last spring, upon a single remarkable bean. In the light[insight] of that experience I have one piece of advice for the younger members. When you have a result that you are fond of, take away your best specimen, and look again.
