import ../rules/passes { Pass, cost_of }
import ../words { mix, money }

// One plan among those that are compared. `most` is the cost of the dearest.
pub view CostBar(label: Str, plan: List<Pass>, most: Int, is_best: Bool) {
  <li class="cost-bar" class.best={is_best}>
    <span>{label} " " <small class="muted">{mix(plan)}</small></span>
    " "
    <b>{money(cost_of(plan))}</b>
    <i style.width="{100 * cost_of(plan) / max(1, most)}%"></i>
  </li>
}
