// A group's heading: its count, its spread across the texts or authors, and its two rates.
import icons { Icon }
import ../desk
import ../figures
import ../outline
import ../rates { Rate, SecondLook }
import ../sections { Section }
import ../strip { Bar }
import ./workings

pub view Heading(section: Section) {
  live group = section.group
  live look = section.look
  live is_ticked = @group.positions.all(at => desk.table.selected.has(desk.all_rows[at].id))

  <tr class="heading" class.folded={@group.is_folded}>
    <td colspan="5">
      <div class="figures">
        <div class="title">
          <input
            type="checkbox"
            aria-label="Tick the rows of {@group.label}"
            disabled={@group.is_folded}
            checked={@is_ticked}
            on.change={outline.tick(@group, checked)}
          />
          <button
            class="plain fold"
            aria-label="Rows of {@group.label}"
            aria-expanded={not @group.is_folded}
            on.click={outline.toggle_fold(@group.name)}
          >
            <Icon name={icons.chevron_down}/>
            <span class="name" class.blank={@group.name.is_empty()}>{@group.label}</span>
          </button>
          <span class="count">
            if @group.positions.size < @look.whole.hits {
              "{@group.positions.size.with_commas()} of "
            }
            {@look.whole.hits.with_commas()}
          </span>
        </div>
        <Strip look={@look}/>
        <Rates look={@look}/>
        <Judgment section={section}/>
      </div>
    </td>
  </tr>
}

fn describe(bar: Bar, rate: Rate) -> Text {
  own = "{outline.name_at(bar.tallest)}: {rate.hits} in {rate.words.with_noun("word", "words")}"
  sharers = bar.to - bar.from
  if sharers == 1 {
    own
  } else {
    "{own}, the most of {sharers} {outline.unit.plural} in this bar"
  }
}

// A bar's height is a contributor's number of hits.
view Strip(look: SecondLook) {
  live unit = outline.unit
  live caption =
    "in {look.contributors_with_hits()} of {look.spread.size.with_noun(@unit.noun, @unit.plural)}"

  <div class="spread">
    <div
      class="strip"
      class.crowded={look.spread.size > strip.max_bars}
      role="img"
      aria-label="Hits in each {@unit.noun}: {look.spread.map(it => "{it.hits}").join(", ")}"
    >
      for at, bar in strip.bars(look.spread) key at {
        rate = look.spread[bar.tallest]
        <span class.biggest={bar.tallest == look.biggest} data-tip={describe(bar, rate)}>
          if rate.hits > 0 {
            <i style.height="{100 * rate.hits / look.biggest_hits()}%"></i>
          }
        </span>
      }
    </div>
    <small>{@caption}</small>
  </div>
}

view Rates(look: SecondLook) {
  live higher = max(look.whole.per_thousand() else 0.0, look.without.per_thousand() else 0.0)

  <div class="rates">
    <RateLine class="whole" rate={look.whole} scale={@higher}>
      "per 1,000 words, all texts"
    </RateLine>
    <RateLine class="without" rate={look.without} scale={@higher}>
      "without " <cite>{outline.name_at(look.biggest)}</cite>
    </RateLine>
  </div>
}

view RateLine(rate: Rate, scale: F64, children: view(), ...div) {
  live percent = (100.0 * (rate.per_thousand() else 0.0) / scale).round().to_int_clamped(0, 100)

  <div ...>
    <span class="gauge"><i style.width="{@percent}%"></i></span>
    <b>{figures.of(rate)}</b>
    <small>children()</small>
  </div>
}

view Judgment(section: Section) {
  live verdict = section.look.verdict()

  <button
    class="plain verdict {@verdict.name}"
    data-tip="Show the arithmetic"
    on.click={workings.open(section)}
  >
    {@verdict.label(outline.unit)}
  </button>
}
