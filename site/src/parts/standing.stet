import ../rules/coverage { Standing }

pub view StandingBadge(standing: Standing) {
  <span
    class="badge"
    class.danger={standing == :unreachable}
    class.warning={standing is :none_to_spare | :one_to_spare}
    class.success={standing == :met}
    class.primary={standing == :on_course}
  >
    {standing.label}
  </span>
}
