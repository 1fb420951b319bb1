// The offices and who is standing for them.
import icons { Icon }
import ../../share/names { Name }
import ../../src/elections { Office, Summary }
import ../../src/nominations { Candidate, Slate }
import ./layout { Named, OfficeHeading }

pub fn name_of(slate: Slate, member: Str) -> Name {
  slate.candidates.first_where(it => it.id == member)?.name.value
    else Name.unnumbered("A candidate")
}

pub view Races(election: Summary, slate: Slate) {
  if election.offices.is_empty() {
    <div class="empty">
      <Icon name={icons.list_ordered}/>
      <p>"The returning officer hasn't listed any offices yet."</p>
    </div>
  }
  for position, office in election.offices {
    standing = slate.candidates.filter(candidate => candidate.offices.has(office.id))
    bar = slate.bars.first_where(it => it.office == office.id)?.reason
    <article class="card stack" id="race-{position}">
      <OfficeHeading title={office.title} seats={office.seats} place={position + 1}>
        if election.stage is :nominating and bar is none {
          <StandButton
            id={election.id}
            office={office}
            is_standing={slate.mine?.offices.has(office.id) == true}
          />
        }
      </OfficeHeading>
      if election.stage is :nominating and bar is some(:declined) {
        <p class="muted">"You declined this office, so you can't stand for it again."</p>
      }
      if standing.is_empty() {
        <p class="muted">"Nobody is standing."</p>
      } else {
        <ul class="candidates">
          for candidate in standing {
            <li><Named name={candidate.name.value}/></li>
          }
        </ul>
      }
    </article>
  }
}

view StandButton(id: Text, office: Office, is_standing: Bool) {
  <button
    class="end"
    class.ghost={is_standing}
    aria-label="{if is_standing { "Withdraw from" } else { "Stand for" }} {office.title}"
    on.click={await Server.nominations.set_standing(id, office.id, not is_standing)}
  >
    if is_standing { "Withdraw" } else { <Icon name={icons.hand}/> "Stand" }
  </button>
}

pub view Statements(candidates: List<Candidate>) {
  live speakers = candidates.filter(candidate => not candidate.statement.is_blank())

  if not @speakers.is_empty() {
    <h2 class="heading">"In their own words"</h2>
    <ul class="statements">
      for candidate in @speakers {
        <li>
          <Named name={candidate.name.value}/>
          <p class="written muted">{candidate.statement}</p>
        </li>
      }
    </ul>
  }
}
