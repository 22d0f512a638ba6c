// Matching Glass Finder: which glasses shrink in step with the material that they're bonded to?
import widgets/dialog
import widgets/toasts
import widgets/tooltips
import ./drags
import ./views/toolbar { Toolbar }
import ./views/comparison { Comparison }
import ./views/glass_sheet { GlassSheet }
import ./views/material_form { MaterialForm }
import ./views/my_materials { MyMaterials }
import ./views/process_editor { ProcessEditor }
import ./views/property_map { PropertyMap }
import ./views/ranking { Ranking }
import ./views/setup { PartnerPicker, ToleranceField }
import ./views/undo_keys

view Page() {
  <div
    class="page"
    style.min-height="{drags.least_page_height}px"
    on.keydown={undo_keys.press(event)}
  >
    <header class="masthead">
      <img src="/icon.svg" alt="" width="40" height="40"/>
      <hgroup>
        <h1>"Matching Glass Finder"</h1>
        <p>
          "Find a glass that shrinks in step with what it's bonded to. The catalog's data is made up."
        </p>
      </hgroup>
      <Toolbar/>
    </header>
    <main>
      <div class="setup"><PartnerPicker/><ProcessEditor/><ToleranceField/></div>
      <div class="results"><Ranking/><PropertyMap/><Comparison/><MyMaterials/></div>
    </main>
    <GlassSheet/>
    <MaterialForm/>
    <dialog.ConfirmDialog/>
    <toasts.ToastList/>
    <tooltips.Tooltips/>
  </div>
}
