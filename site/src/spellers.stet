// The two relatives who spell a plate, as the painter sees them.
import avatar { Avatar }
import ../../src/progress { Speller }
import ../../src/studio { Overview }

pub view Spellers(plate: Overview) {
  <div class="pair spellers">
    <SpellerCard speller={plate.first}/>
    <SpellerCard speller={plate.second}/>
  </div>
}

view SpellerCard(speller: Speller) {
  <div class="card">
    <Avatar name={speller.name}/>
    <div>
      <h2>{speller.name}</h2>
      if speller.is_awaited {
        <p class="status warning">"Still to answer"</p>
      } else {
        <p class="status success">"Has answered"</p>
      }
    </div>
  </div>
}
