// One person's standing, and their records of reassessment.
import ../report/wording
import ../rules/record { Record }
import ../rules/standing { Progress }
import ../state/store
import ./standing_badge { StandingBadge }

pub view Records(one: Progress) {
  <section class="records">
    <h3>"Reassessments"</h3>
    <p class="owed">
      <StandingBadge standing={one.standing()}/>
      if one.standing() == :due { " Reassess on: {wording.to_sit(one.owed)}" }
    </p>
    if one.records.is_empty() {
      <p class="muted">"None has been recorded."</p>
    } else {
      // Taking one back redraws the rest, so a double click can't take the next one too.
      <ul key={one.records.size}>
        for at, record in store.records key at {
          if record.person() == one.person() { <Line at={at} record={record}/> }
        }
      </ul>
    }
  </section>
}

view Line(at: Int, record: Record) {
  live summary = "{record.assessment.subject().label()}: {record.assessment.outcome()}"

  <li>
    <span class="record">
      <strong>"{@summary} "</strong>
      <small class="detail">"{record.date} · {record.assessor} "</small>
      <small class="detail">{record.note}</small>
    </span>
    <button
      class="link no-print"
      aria-label="Take it back: {@summary}, {record.date}"
      on.click={store.take_back_record(at, record)}
    >
      "Take it back"
    </button>
  </li>
}
