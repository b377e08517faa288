// What a visitor sees at any address that needs an account.
import ../../share/expression { Expression }
import ./brackets { Bracketed }
import ./sign_in { SignInForm }

const puzzle = Expression { values: ["count", "0", "1"], operators: ["??", "+"] }

pub view Welcome() {
  <main class="welcome">
    <div class="pitch">
      <h1>"Where the Brackets Go"</h1>
      <div class="either">
        <Bracketed expression={puzzle} grouping={:pair(:pair(:value, :value), :value)}/>
        <em class="muted">"or is it"</em>
        <Bracketed expression={puzzle} grouping={:pair(:value, :pair(:value, :value))}/>
      </div>
      <p>
        "Help decide how a new language's operators bind. Bracket a few short expressions by instinct, see how everyone else read them, and propose the table that surprises the fewest people."
      </p>
    </div>
    <SignInForm/>
  </main>
}
