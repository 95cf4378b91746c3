The Ferryman's Daughter
It was nearly dark when the stranger came down to the landing, and Nan had already gone in to light[ignite] the fire. She heard a light[slight] step on the boards, and then the bell.

“We don't cross after the light[illumination] has gone,” she called.

“I am very light[weight|a pun?],” said the stranger. “You would hardly know you had crossed at all.”

She brought the lamp to the door, and by the light[illumination] of it she saw a thin man in a light[pale] grey coat, much too good for the road, with a box under his arm. He held it as people hold a sleeping child. When she offered to take it he drew back out of the light[illumination], and then, seeming ashamed, gave it up. It was so light[weight] that she thought it must be empty.

Her father would have refused him. But her father was upstairs with his leg in splints, and the rent was due on Friday, and the coin that the stranger held to the light[illumination] was gold. She fetched the oars.

Neither spoke until the middle of the river, where the current takes hold. There was a light in the mill, and another, moving, on the road that they had left. The stranger watched that one.

“Friends of yours?” said Nan.

“Relations,” said he, and tried to make light of it; but his hand had gone to the box again.

Long afterwards, when the whole business of the will had come to light[insight], people asked her whether she had not been afraid. She always said that she had been too busy rowing. She did not tell them that she had pulled for the far bank harder than she ever pulled for gold, or that she sat among the willows until the morning light[illumination], to be sure that nobody followed.
