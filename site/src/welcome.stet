// What a visitor sees: what this is for, and the form to sign in.
import ./plate_picture { PlatePicture, Sketched }
import ./sign_in { SignInForm }

const example: List<Sketched> = [
  Sketched { field: :first_name, text: "Zoë Renée" },
  Sketched { field: :second_name, text: "van der Meer" },
  Sketched { field: :date, text: "3 april 2026" },
  Sketched { field: :place, text: "Delft" },
]

pub view Welcome() {
  <main class="welcome">
    <div class="stack">
      <h1>"Spelled twice, before firing"</h1>
      <p class="lead">
        "Lettering can't be corrected once a plate is fired. So two people who know the family each type the names and the date, and nothing is painted until they match."
      </p>
      <SignInForm/>
      <p class="muted">"First time here? Use the link in your invitation to choose a password."</p>
    </div>
    <PlatePicture occasion={:birth} lettering={example}/>
  </main>
}
