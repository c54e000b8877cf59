// The stair's main figures, and whether it keeps to the builder's limits.
import icons { Icon }
import ../rules/checks { Report }
import ../rules/stair { Stair }
import ./wording

pub view Figures(stair: Stair, report: Report) {
  live narrowest = stair.narrowest_step()

  <dl class="figures whole-row">
    <Figure
      title="{stair.rises.size} rises"
      amount={wording.rise(stair)}
      is_faulty={report.faults.has(:rise_too_high)}
    >
      {wording.sum_of_rises(stair)}
    </Figure>
    <Figure
      title="Going"
      amount={wording.going(stair)}
      is_faulty={report.faults.has(:going_too_short)}
    >
      "on all {stair.steps.size} steps"
    </Figure>
    if report.lowest() is some(lowest) and lowest.headroom is some(height) {
      <Figure title="Least headroom" amount="{height}" is_faulty={report.names_any(:low)}>
        "at step {lowest.number}"
      </Figure>
    } else {
      <Figure title="Least headroom" amount="Open">"no ceiling overhead"</Figure>
    }
    <Figure
      title="Narrowest inner end"
      amount="{@narrowest.inner_end()}"
      is_faulty={report.names_any(:narrow)}
    >
      "at step {@narrowest.number}"
    </Figure>
    <Figure title="Two rises and a going" amount="{stair.pace()}">"600 to 650 walks best"</Figure>
    <Figure title="Pitch" amount="{stair.pitch_degrees().to_fixed(1)}°">
      "on the walking line"
    </Figure>
  </dl>
}

view Figure(title: Str, amount: Str, is_faulty: Bool = false, children: view()) {
  <div class.faulty={is_faulty}>
    <dt>{title}</dt>
    <dd class="amount">{amount}</dd>
    <dd class="note">children()</dd>
  </div>
}

pub view Verdict(stair: Stair, report: Report) {
  <div class="verdict whole-row" class.faulty={not report.fits()} role="status">
    if report.fits() {
      <p>
        <Icon name={icons.circle_check}/>
        <span><strong>"It fits."</strong>" Every step is within your limits."</span>
      </p>
    }
    for i, fault in report.faults key i {
      (complaint, remedy) = wording.describe(fault, stair, report)
      <p>
        <Icon name={icons.triangle_alert}/>
        <span><strong>{complaint}</strong>" {remedy}"</span>
      </p>
    }
  </div>
}
