The Frugal Kitchen
To make a plain loaf. Rise early and light[ignite] the oven before you do anything else, for it will not be hurried afterwards. Sift the flour twice if you would have the bread light[weight], and set the dough in a warm corner, out of the draught. Bake it to a light[pale] brown, and knock upon the bottom. It should sound like an empty house.

To make pastry. This wants cold water, a cold slab and a light[slight] hand. A cook who is out of temper should make bread instead. Roll it away from you, and so thin that you can see the light[illumination] through it.

To choose eggs. Hold each against the light[illumination] of a candle. A fresh one is clear and heavy; a stale one is light[weight], and will stand on end in a basin of water. Do not be talked out of this by the person who is selling them.

To keep potatoes. Lay them in dry straw, where no light[illumination] can reach them, or they will turn green and bitter. Oil, tea and dried herbs are likewise spoiled by a strong light, and the handsome glass jars now in fashion are fit only for buttons.

A pudding for an invalid. Beat three yolks with sugar until they are light and thick, add a pint of new milk, and steam it gently for half an hour. This makes a light[slight] supper, and is seldom sent back. Carry it up yourself, and do not stay to watch it eaten.

Of economy. Never light[ignite] a second fire where one pot may be stood upon another. Save your dripping, your crusts and your candle ends; but buy good butter, for nothing was ever saved by a dinner that nobody would eat.
