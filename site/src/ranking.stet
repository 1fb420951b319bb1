// One office on the ballot. A voter picks names in order, and can then drag them or put them back.
import icons { Icon }
import extra/sortable { Sortable }
import ../../src/nominations { Slate }
import ../../src/paper { Race }
import ./candidates { name_of }
import ./layout { Isolated, OfficeHeading }

pub view Ranking(position: Int, race: Race, slate: Slate, edit ranked: List<Text>) {
  live unranked = race.candidates.filter(member => not @ranked.has(member))

  <article class="card stack" id="race-{position}" tabindex="-1">
    <OfficeHeading title={race.office} seats={race.seats}>
      <small class="muted end">
        if race.candidates.is_empty() {
          "Nobody is standing"
        } else {
          "{@ranked.size} of {race.candidates.size} ranked"
        }
      </small>
    </OfficeHeading>
    if race.seats > 1 and not race.candidates.is_empty() {
      <p class="muted">"Your later choices help to fill the later seats."</p>
    }
    if not @ranked.is_empty() {
      <Sortable
        class="ranked"
        items={@ranked}
        id={member => member}
        name={member => name_of(slate, member).shown}
        label="Your ranking for {race.office}"
        on.move={value.apply(edit @ranked, member => member)}
      >
        view row(member) {
          name = name_of(slate, member).shown
          <span class="place">{(@ranked.find(member) else 0) + 1}</span>
          <b class="name"><Isolated text={name}/></b>
          <button
            type="button"
            class="ghost icon"
            aria-label="Unrank {name} for {race.office}"
            on.click={@ranked.retain(other => other != member)}
          >
            <Icon name={icons.x}/>
          </button>
        }
      </Sortable>
    }
    if not @unranked.is_empty() {
      <div class="choices">
        for member in @unranked {
          name = name_of(slate, member).shown
          <button
            type="button"
            class="plain choice"
            aria-label="Rank {name} for {race.office}"
            on.click={if not @ranked.has(member) { @ranked.push(member) }}
          >
            <span class="box"></span>
            <Isolated text={name}/>
          </button>
        }
      </div>
    }
  </article>
}
