import ../rules/marking { Result }

pub view ResultBadge(result: Result, is_bold: Bool = false) {
  <span class="result {result.name}" class.bold={is_bold}>{result.label}</span>
}
