Log of Skerry Rock
Monday. Wind light[slight], westerly. Exhibited the light[beacon] at sunset and put it out at seven. Cleaned the lens. Assistant keeper complains of his tooth.

Tuesday. Fog from noon. The light[beacon] could not be seen from our own landing. Rang the bell all night, turn and turn about. A schooner passed close enough for us to hear the language.

Wednesday. Clear. Raised the harbour light[beacon] at fourteen miles, which means rain. Many small birds came to the light[beacon] after midnight, and sat along the rail until first light[illumination], when they went on south. Tooth no better.

Thursday. Rain. The clockwork stopped at ten past two, and we turned the light[beacon] by hand until morning, timing it by my watch. I do not think that any vessel could have told the difference. Found a spoon in the gears. Nobody knows anything about it.

Friday. The tender came with oil, flour and the Inspector. He found the light[beacon] in good order and the brass indifferent. He says that the harbour light[beacon] is to be changed from white to red, and that masters have mistaken it for the window of an inn. Assistant keeper went ashore with him, holding his jaw.

Saturday. Alone. Gale from the north-west, with seas over the gallery. Took four matches to light[ignite] the burner. The tower shook so that the soup would not stay in the plate, but the light[beacon] burned steadily throughout.

Sunday. Wind fell light towards evening. Read the service to the cat. Have now kept this light nineteen years, and observed tonight for the first time that the whole sea turns green for a moment as the light leaves it. Oil remaining, two hundred gallons.
