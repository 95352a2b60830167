// A print whose plates can be lifted off and put back, to see what each one adds.
import ../../share/inks { Ink }
import ../../share/plates { Layer }
import ./print { Print, Sheet }

pub view PlateViewer(layers: List<Layer>, label: Str) {
  var lifted = Set<Ink>()

  <div class="viewer">
    <Sheet><Print layers={layers.filter(it => not @lifted.has(it.ink))} label={label}/></Sheet>
    <div class="rack" role="group" aria-label="Plates in the print">
      for layer in layers key layer.ink {
        <button
          class="plain plate ink-{layer.ink.name}"
          aria-label="{layer.ink.label} plate"
          aria-pressed={not @lifted.has(layer.ink)}
          on.click={if not @lifted.swap_remove(layer.ink) { @lifted.add(layer.ink) }}
        >
          <Print layers={[layer]} label="{layer.ink.label} alone"/>
          <span class="caption">{layer.ink.label}</span>
        </button>
      }
    </div>
  </div>
}
