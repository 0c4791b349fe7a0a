// What a visitor sees: what the exchange is for, and the form to sign in.
import icons { Icon }
import ../../share/cutting { Shaft, Split, Stock }
import ./drawings { SplitDrawing }
import ./sign_in { SignInForm }

pub view Welcome() {
  <main class="welcome">
    <div class="stack">
      <p class="name"><Icon name={icons.cylinder}/>"Steel Offcut Exchange"</p>
      <h1>"Your next shaft may be lying in a neighbor's rack."</h1>
      <p class="pitch">
        "Sugar mill repair shops list their leftover round bars here. Enter a shaft's size, see which bar wastes the least, and ask for just the length you need."
      </p>
      <SplitDrawing
        stock={Stock { grade: :en8, diameter: 90, length: 1000 }}
        split={Split { piece: 610, sawn_away: 3, remainder: 387 }}
        shaft={Shaft {
          grade: :en8,
          diameter: 70,
          length: 580,
          turning_allowance: 5,
          cutting_allowance: 30,
        }}
      />
    </div>
    <SignInForm/>
  </main>
}
