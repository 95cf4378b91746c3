Letters from the Pass
My dear Harriet, you told me to travel light[weight], and I have thought of it at every step, as has the mule. We left the inn at first light[illumination], in a light[slight] rain which the guide called a good sign. He has since said the same of hail, a dead goat and the loss of the map.

I wish that I could send you the light[illumination] up here. It comes off the snow so hard and clean that everything seems to have been just unpacked. The ice is not white at all, but a light[pale] green, like the edge of a looking-glass. I got out my colours, and then put them quietly away again.

We slept at the hospice, where the brothers light[ignite] a stove for travellers and none for themselves. I am a light[slight] sleeper, and heard them go down to chapel at two, by the light[illumination] of one candle. The youngest has not seen a tree for six years. He asked me whether they were still the same, and I have seen my own grievances in a different light[insight] ever since, or at any rate until breakfast.

Thursday. We are over! The air at the top made me so light in the head that I shook hands with the mule. Then down, down, through larches and then chestnuts, with the evening light[illumination] lying in the valley like something poured there, and a light wind that smelled of hay.

Tell Mother that I am wearing the flannel. It is not true, but I have it with me, and it was of the greatest use in straining the coffee. I must stop, for the light is going and the landlady charges for candles by the inch.
