Plain Discourses
Friends, you have asked me what I mean by the inward light[insight], and I answer that you could not ask without it. For there is a light[insight] of reason, by which we know that a thing is so; and there is a light[insight] of conscience, by which we know that it ought not to be; and both are but windows, through which the inward light[insight] looks out.

The scholar says that he has light[insight] enough in his books. But shut him in a cellar without a light[illumination|literal, to set up the figure], and what will he read? Even so, without the inward light[insight] he turns the leaves and is no wiser. I have known a ploughman who had more light[insight] than a bishop, and a child who had more light[insight] than the ploughman.

Do not say, I will act when I have greater light[insight]. Walk in the light[insight] that you have. No one was ever given the light[insight] for the second mile who sat down in the first. The inward light[insight] is not lent us to be admired, and he that hoards his light[insight] shall find that he has kept only the smoke.

Some will tell you that the true light[insight] is theirs alone, and that you may have it of them by subscription. Believe them not. The true light[insight] was never behind a counter. Others sin against the light[insight], and complain that it hurts their eyes; but is the light[insight] to blame, that shows the dust upon the shelf?

Try every doctrine, therefore, by the inward light[insight]. Bring your bargains to the light[insight] of conscience, and your quarrels to the light[insight] of reason. If your neighbour's light[insight] differ from yours, consider that he stands at another window. And when you can see nothing, be still, and wait upon the inward light[insight]; for the light[insight] of truth is slow, as the dawn is slow, and no man hastens it by shouting.

So may the inward light[insight] go home with you, and may you walk in the light[insight] on Monday also. Mind the inward light, friends, and your burden shall be light.
