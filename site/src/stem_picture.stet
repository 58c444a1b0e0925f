// A stem drawn to scale, with its logs, its waste and its defects.
import ./area { Area }
import ./marks { Mark }
import ./mill { Mill }
import ./outline { Scale }
import ./tickets { CutStem, Ticket }
import ./words

// Logs that are sold in the `marked` part of the price list stand out.
pub view StemPicture(mill: Mill, cut: CutStem, scale: Scale, marked: Area? = none, ...div) {
  <div class="picture" role="img" aria-label={describe(mill, cut)} ...>
    <svg viewBox="0 0 {scale.length} 100" preserveAspectRatio="none">
      for piece in cut.pieces key piece.start {
        points = outline.wood(cut.profile, scale, piece.start, piece.end)
        match piece.kind {
          :log(log) => <polygon
            class="log grade-{log.cell.grade}"
            class.marked={marked?.has(log.cell) == true}
            points={points}
          />
          :waste => <polygon class="waste" points={points}/>
          :saw_cut => {}
        }
      }
      for i, defect in cut.profile.stem.defects key i {
        if defect.flaw == :rot {
          <polygon class="heart" points={outline.rotten_heart(cut.profile, scale, defect)}/>
        }
      }
    </svg>
    for ticket in cut.tickets key ticket.log.start {
      <span
        class="length"
        style.left="{scale.across(ticket.log.start)}%"
        style.width="{scale.across(ticket.log.end - ticket.log.start)}%"
      >
        {words.meters(ticket.length)}
      </span>
    }
    for i, defect in cut.profile.stem.defects key i {
      <span
        class="defect {defect.flaw.name}"
        style.left="{scale.across(defect.from)}%"
        style.width="{scale.across(defect.to - defect.from)}%"
      >
        {defect.flaw.name}
      </span>
    }
  </div>
}

fn describe(mill: Mill, cut: CutStem) -> Text {
  logs = cut.tickets.map(ticket => log_name(mill, ticket))
  "{cut.profile.stem.name}: {if logs.is_empty() { "no logs" } else { logs.join(", ") }}"
}

pub fn log_name(mill: Mill, ticket: Ticket) -> Text {
  "{mill.grades[ticket.log.cell.grade].name} {words.meters(ticket.length)} m"
}

// Where a stem's logs used to be, as a thin bar to go above its picture.
pub view EarlierCuts(marks: [Mark], scale: Scale) {
  <div class="earlier" aria-hidden="true">
    for mark in marks key mark.start {
      <span
        class={if mark.grade is some(grade) { "grade-{grade}" } else { "grade-none" }}
        style.left="{scale.across(mark.start)}%"
        style.width="{scale.across(mark.end - mark.start)}%"
      ></span>
    }
  </div>
}

pub view Ruler(scale: Scale) {
  <div class="ruler" aria-hidden="true">
    for meters in scale.ticks() {
      <span style.left="{scale.across(meters * 100)}%">
        if meters == 0 { "0 m" } else { "{meters}" }
      </span>
    }
  </div>
}

pub view Legend(mill: Mill) {
  <ul class="legend">
    for i, grade in mill.grades key i {
      <li><span class="swatch grade-{i}"></span>{grade.name}</li>
    }
    <li><span class="swatch grade-none"></span>"Waste"</li>
  </ul>
}
