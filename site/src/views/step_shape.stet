import ../rules/stair { Step }
import ../workshop

// A step has the same colors in every drawing.
pub view StepShape(step: Step, path: Str, ...path) {
  <path
    class="tread"
    class.tapered={step.is_tapered()}
    class.faulty={workshop.report.names_step(step.number)}
    class.selected={step.number == workshop.selected.number}
    role="presentation"
    data-step={step.number}
    d={path}
    ...
  />
}
