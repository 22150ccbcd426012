// Figures that more than one panel shows.
import ./climate { Climate }
import ./words

// The three readings that can put a pocket in trouble.
pub view Hazards(climate: Climate) {
  <Reading label="Heat" text="{climate.temperature} °C" is_bad={climate.has(:hot)}/>
  <Reading label="Acidity" text="pH {words.tenths(climate.ph)}" is_bad={climate.has(:sour)}/>
  <Reading label="Air" text="{climate.air}%" is_bad={climate.has(:airless)}/>
}

// This goes in a <dl class="readings">.
pub view Reading(label: Str, text: Str, is_bad: Bool = false) {
  <div class.bad={is_bad}><dt>{label}</dt><dd>{text}</dd></div>
}
