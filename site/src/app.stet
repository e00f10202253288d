// Builds clauses among a motor controller's settings, and finds an order in which to write them.
import icons { Icon }
import ./views/answer { AnswerPanel }
import ./views/toolbar { Toolbar }

view Page() {
  <div class="page">
    <header class="masthead">
      <span class="logo"><Icon name={icons.cpu}/></span>
      <hgroup>
        <h1>"Motor Setting Constraint Builder"</h1>
        <p>"The controller takes one write at a time, and rejects any that breaks a clause."</p>
      </hgroup>
      <Toolbar/>
    </header>
    <main>
      <AnswerPanel/>
    </main>
  </div>
}
