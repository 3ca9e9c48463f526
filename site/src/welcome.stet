// What a visitor sees: what this is for, and the form to sign in.
import ../../share/inscription { PerField }
import ./plate_picture { PlatePicture }
import ./sign_in { SignInForm }

const example = PerField<Text?> {
  first_name: "Zoë Renée",
  second_name: "van der Meer",
  date: "3 april 2026",
  place: "Delft",
}

pub view Welcome() {
  <main class="welcome">
    <div class="stack">
      <h1>"Spelled twice, before firing"</h1>
      <p class="lead">
        "Lettering can't be corrected once a plate is fired. So two people who know the family each type the names and the date, and nothing is painted until they match."
      </p>
      <SignInForm/>
      <p class="muted">"First time here? Use the link in your invitation to choose a password."</p>
    </div>
    <PlatePicture occasion={:birth} lettering={example}/>
  </main>
}
