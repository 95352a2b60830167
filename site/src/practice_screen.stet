// A place to try all four plates alone, and learn how the inks mix. Nothing here is saved.
import widgets/tabs
import ../../share/inks { Ink }
import ../../share/plates { Layer }
import ./inking { Mixes }
import ./layout { Shell }
import ./plate_editor { PlateEditor }
import ./print { Print, Sheet }
import ./sample

view PracticeScreen() at "/practice" in Shell {
  var layers = sample.parrot()
  var ink = Ink.cyan

  <title>"Practice press"</title>
  <main class="flow practice">
    <header>
      <hgroup>
        <h1>"Practice press"</h1>
        <p>"Here you get all four plates, and you can peek."</p>
      </hgroup>
      <button on.click={@layers = Ink.all.map(it => Layer { ink: it, plate: Set() })}>
        "Clear all four"
      </button>
    </header>
    <div class="bench">
      <div class="stack">
        <tabs.Tabs
          id="inks"
          aria-label="Plates"
          items={Ink.all}
          selected={@ink}
          on.select={@ink = value}
        >
          view label(choice) { {choice.label} }
        </tabs.Tabs>
        <tabs.Panel id="inks">
          <PlateEditor
            ink={@ink}
            plate={@layers[Int(@ink)].plate}
            on.change={@layers[Int(@ink)].plate = value}
          />
        </tabs.Panel>
      </div>
      <div class="stack result">
        <h2>"The print"</h2>
        <Sheet><Print layers={@layers} label="Your four plates, printed together"/></Sheet>
        <Mixes ink={@ink}/>
      </div>
    </div>
  </main>
}
