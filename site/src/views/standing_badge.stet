import ../rules/standing { Standing }

pub view StandingBadge(standing: Standing) {
  <span class="badge" class.success={standing != :due} class.warning={standing == :due}>
    {standing.label}
  </span>
}
