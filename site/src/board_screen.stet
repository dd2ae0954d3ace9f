// The open offers, for weavers to choose from.
import ../../src/weaving
import ./cards { Cards }
import ./layout { Shell }

view BoardScreen() at "/board" in Shell {
  live offers = await Server.weaving.board()
  live fair = @offers.filter(it => it.terms.status is :fair)
  live short = @offers.filter(it => it.terms.status is :short)

  <title>"Commission board"</title>
  <header>
    <hgroup>
      <h1>"Commission board"</h1>
      <p>"What each offer would pay its weaver after materials, with the best paid first."</p>
    </hgroup>
  </header>
  if @fair.is_empty() {
    <p class="empty">
      "There's nothing to take just now. New offers appear here as they're posted."
    </p>
  } else {
    <Cards label="Ready to take" listings={@fair} audience={:weavers}/>
  }
  if not @short.is_empty() {
    <section>
      <hgroup>
        <h2>"Below the minimum"</h2>
        <p>"Nobody can take these until their buyers offer more, or ask for less."</p>
      </hgroup>
      <Cards label="Below the minimum" listings={@short} audience={:weavers}/>
    </section>
  }
}
