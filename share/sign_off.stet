// A sign-off is either of a job, which makes it a service, or of a defect, which makes it a repair.

pub type SignOffKind = service | repair(defect_id: Text)

// The page shows this, and a search of the history looks in it.
pub fn SignOffKind.heading(self, title: Str) -> Text {
  match self {
    :service => title
    :repair(_) => "Repaired: {title}"
  }
}
