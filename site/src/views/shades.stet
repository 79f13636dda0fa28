import ../rules/schedule { Step }

// How a step is painted. style.css has a class for each, such as `stage-permits`.
pub table Shade | label: Str {
  offer         | "Offer"
  investigation | "Investigation"
  permits       | "Permits"
  purchase      | "Purchase"
  site_work     | "Site work"
  wait          | "Wait"
}

pub table shade_of(step: Step) -> Shade {
  :stage(:offer)         => :offer
  :stage(:investigation) => :investigation
  :stage(:permits)       => :permits
  :stage(:purchase)      => :purchase
  :phase(_)              => :site_work
  :wait(_)               => :wait
}
