import ../rules/schedule { Step }

// How a step is painted. style.css has a class for each shade, such as `stage-permits`.
pub fn shade_of(step: Step) -> Literal {
  match step {
    :stage(stage) => stage.name
    :phase(_) => "site_work"
    :wait(_) => "wait"
  }
}
