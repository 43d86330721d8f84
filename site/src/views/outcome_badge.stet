import ../rules/marking { Outcome }

pub view OutcomeBadge(outcome: Outcome, is_bold: Bool = false) {
  <span class="outcome {outcome.name}" class.bold={is_bold}>{outcome.label}</span>
}
