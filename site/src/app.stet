// Matching Glass Finder: which glasses shrink in step with the material that they're bonded to?
import ./views/process_editor { ProcessEditor }
import ./views/ranking { Ranking }
import ./views/setup { PartnerPicker, ToleranceField }

view Page() {
  <div class="page">
    <header class="masthead">
      <img src="/icon.svg" alt="" width="40" height="40"/>
      <hgroup>
        <h1>"Matching Glass Finder"</h1>
        <p>
          "Find a glass that shrinks in step with what it's bonded to. All the data is made up."
        </p>
      </hgroup>
    </header>
    <main>
      <div class="setup"><PartnerPicker/><ProcessEditor/><ToleranceField/></div>
      <div class="results"><Ranking/></div>
    </main>
  </div>
}
