// The parts that the list under "Before you act" is made of.
import time
import ../rules/approvals { Approval }
import ../words { date_text }

// An aside isn't a step, so it has no number and isn't printed.
pub view ListItem(children: view(), is_aside: Bool = false) {
  <li class.aside={is_aside} class.screen-only={is_aside}>children()</li>
}

pub view Step(title: Str, children: view(), due: time.Date? = none) {
  <ListItem>
    <h3>{title}</h3>
    if due is some(day) { <span class="when">"Form due {date_text(day)}"</span> }
    <p>children()</p>
  </ListItem>
}

pub view NotApproved() {
  <span class="pill" data-verdict="only_if_approved">"Not approved yet"</span>
}

pub view SentOn(day: time.Date, approval: Approval) {
  <span class="when">
    "Sent on {date_text(day)}"
    if approval.expected_by(day) is some(back) { ", answer expected by {date_text(back)}" }
  </span>
}
