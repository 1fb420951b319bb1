// The links between an election and its by-elections, and the button that calls one.
import router
import ../../src/by_elections { Link, Related }
import ./layout { Isolated }
import ./stages { StageBadge }

pub view FirstElection(link: Link) {
  <p>
    "This fills the seats that were left vacant in "
    <a href="/elections/{link.id}"><Isolated text={link.title}/></a>"."
  </p>
}

pub view ByElections(id: Text, related: Related) {
  if related.may_call or not related.called.is_empty() {
    <div class="card banner by-elections">
      <div>
        <h2>"By-elections"</h2>
        for link in related.called {
          <p class="row">
            <a href="/elections/{link.id}"><Isolated text={link.title}/></a>
            <StageBadge stage={link.stage}/>
          </p>
        }
        if related.may_call {
          <p class="muted">"A by-election opens nominations for just the vacant seats."</p>
        }
      </div>
      if related.may_call {
        <button
          class="primary"
          on.click={
            called = await Server.by_elections.call(id)
            router.push("/elections/{called}")
          }
        >
          "Call a by-election"
        </button>
      }
    </div>
  }
}
