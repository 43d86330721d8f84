import ../rules/standing { Standing }

pub view StandingBadge(standing: Standing) {
  <span class="badge" class.success={standing == :passed} class.warning={standing == :due}>
    {standing.label}
  </span>
}
