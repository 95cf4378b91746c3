A Marsh Journal
March 3rd. Out before first light[illumination], the tide being low and the wind light[slight] from the south. The reeds were still black, but a grey light[illumination] lay along the creek, and by it I counted forty teal. I carried only a light[weight] bag and my second-best glass, having ruined the best in February.

March 9th. A light[slight] rain all morning. The bittern stood where I had left him a week ago, and I begin to think he is a post. His breast is a light[pale] brown, streaked so exactly like the reeds that in a poor light[illumination] I have twice apologised to the wrong one.

March 17th. Old Garrow lent me his punt, which is so light[weight] that a sneeze will turn it. He says the eels run only when there is no moon, and that the light[illumination] of a single lantern will send them all to the bottom. He would not so much as light[ignite] his pipe until we were ashore. I asked where the eels go in autumn, but he could throw no light[insight|an idiom, and not the Discourses' sense?] on the matter, and thought the question impertinent to the eels.

April 2nd. Found the harrier's nest: four eggs, of a very light[pale] blue. The hen passed over me so low that I saw the light[illumination] through her wings. I came away quickly, and trod the reeds upright behind me.

April 20th. Stayed out too long. The light went all at once, as it does here, and every channel looked like the way home. There was a light frost by the time I struck the sea wall. My sister had put a candle in the wash-house window, and says that next time she will save the candle.
