// Saves an edit of a heading's face, once the planner has agreed to any risk in it.
import widgets/dialog
import ../rules/cycle { Face }
import ../rules/face_risk { risk_of }
import ../rules/mine { Place, PlaceId }
import ../rules/worksheet { Worksheet }
import ../state/desk
import ../wording { place_name }
import ./face_questions { question_about }

// As an action, this keeps its question open even if the field was left for another screen.
pub action change(id: PlaceId, face: Face) {
  skip if running

  seen = copy desk.sheet
  was = seen.mine.face(id) else return
  if risk_of(was, face) is some(risk) {
    question = question_about(risk, place_name(seen.mine, id), was, face)
    is_sure = await dialog.confirm(
      question.title,
      detail: question.detail,
      accept: question.accept,
      is_destructive: true,
    )
    if not is_sure { return }
  }

  save_face(seen, id, face)
}

// Every edit of a face is saved here, so that app.stet can claim which of them need a yes. A yes is
// about the worksheet that was `seen`, which may have changed since.
pub fn save_face(seen: Worksheet, id: PlaceId, face: Face) {
  place = Place { ..seen.mine.places[id], face }
  _ = desk.change_from(seen, sheet => sheet.mine.set_place(id, place)) catch _ {
    panic("a heading can have any face")
  }
}
