// A gauge's letter, place and instrument, wherever gauges are listed.

pub view Site(tag: Str, place: Str, instrument: Str) {
  <div class="site"><i>{tag}</i> " " <b>{place}</b> " " <span>{instrument}</span></div>
}
