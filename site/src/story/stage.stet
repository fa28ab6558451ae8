// The furniture that goes around each picture on the stage.

pub view Figures(children: view()) {
  <dl class="figures">children()</dl>
}

pub view Figure(label: Str, amount: Int, unit: Str) {
  <div>
    <dt>{label}</dt>
    <dd>"{amount.with_commas()} " <small>{unit}</small></dd>
  </div>
}

pub view Instruments(children: view()) {
  <div class="instruments">children()</div>
}
