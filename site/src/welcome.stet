// What someone sees before they're a member.
import icons { Icon }
import ./sign_in { SignInForm }

pub view Welcome() {
  <main class="welcome">
    <div class="stack">
      <Icon name={icons.vote} class="emblem"/>
      <h1>"One Person, One Office"</h1>
      <p class="lead">"Elect your whole committee with one ballot, and no second meeting."</p>
      <ol>
        <li><b>"Stand"</b> " for every office that you'd be willing to hold."</li>
        <li>
          <b>"Rank"</b>
          " the candidates. If your favorite wins a higher office, your vote passes to your next choice."
        </li>
        <li>
          <b>"See the counts."</b> " If a winner declines, the same ballots are counted again."
        </li>
      </ol>
    </div>
    <SignInForm/>
  </main>
}

pub view WaitingRoom() {
  <div class="empty">
    <Icon name={icons.hourglass}/>
    <h1>"You're nearly in"</h1>
    <p>
      "A returning officer has to admit you before you can stand or vote. Let them know that you've joined."
    </p>
  </div>
}
