// A builder of fridge sheets for families who are learning to sign.
import icons { Icon }
import ./editor/sheet_editor { SheetEditor }
import ./paper/fridge { Fridge }
import ./signs/sign_dialog { SignDialog }

view Page() {
  <div class="app">
    <header class="top">
      <h1><Icon name={icons.hand}/><span>"Family Sign Sheets"</span></h1>
    </header>
    <main class="workbench">
      <SheetEditor/>
      <Fridge/>
    </main>
    <SignDialog/>
  </div>
}
