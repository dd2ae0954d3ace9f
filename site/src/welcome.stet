// What a visitor sees: the idea of the app, beside the form to sign in or join.
import ../../share/colors { Colors }
import ./sari { Sari }
import ./sign_in { SignInForm }

pub view Welcome() {
  <main class="welcome">
    <div class="pitch">
      <h1>"Days at the Loom"</h1>
      <p>"Order a handwoven silk sari, at a price that pays its weaver fairly for every day."</p>
      <Sari
        colors={Colors {}}
        motifs={[:buttas, :contrast_border, :temple_border, :zari_border, :paisley_panel, :tassels]}
      />
    </div>
    <SignInForm/>
    <ol>
      <li><strong>"Design it"</strong> "Choose the colors, the border and the end panel."</li>
      <li>
        <strong>"Name your price"</strong>
        "See what it pays a day, and what to change if that's too little."
      </li>
      <li>
        <strong>"Watch it grow"</strong>
        "One weaver takes it on, and your price is fixed from then."
      </li>
    </ol>
  </main>
}
