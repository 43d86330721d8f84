// A bar for each class, as high as the share of it that chose the original key.
import ../rules/groups { Group }
import ../rules/share { Share }
import ../rules/suspicion { Drop }

pub view ClassChart(keyed: Text, classes: List<Group>, drop: Drop?) {
  <ol class="class-chart">
    for at, class in classes {
      percent = Share { part: class.chose(keyed), whole: class.size() }.percent()
      <li class.dropped={drop is some(found) and found.first <= at <= found.last}>
        <div class="track">
          <div class="bar" style.height="{percent}%"><span>"{percent}%"</span></div>
        </div>
        <small data-tip={class.label}>{class.label}</small>
      </li>
    }
  </ol>
}
