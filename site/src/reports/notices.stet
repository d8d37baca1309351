// The door notices, which print one street to a page.
import icons { Icon }
import json { Json }
import locale
import storage
import time { Date }
import ../rules/notice { Notice, needed_notices }
import ../rules/protection { breaches }
import ../state/desk
import ../wording

// These only appear on the notices, so they're no part of the plan or its history.
data Details { date: Date? = none, phone: Text = "" }
Details is Json

// Like the plan, they're kept where they outlast a crash, and begin as earlier versions left them.
live older = storage.slot("notice-details", Details {})
live details = storage.slot("notice-details", @older.value, area: :unsent)

pub view Notices() {
  live notices = needed_notices(desk.day)

  <div class="report">
    if @notices.is_empty() {
      <p class="empty">"This plan cuts nobody off, so there are no notices to print."</p>
    } else {
      <PrintBar count={@notices.size}/>
      <div class="notices">
        for notice in @notices key notice.street { <DoorNotice notice={notice}/> }
      </div>
    }
  </div>
}

view PrintBar(count: Int) {
  <div class="print-bar">
    <label>
      "Paving date"
      <input
        type="date"
        value={@details.value.date}
        on.change={@details.change(it => it.date = value)}
      />
    </label>
    <label>
      "Phone for questions"
      <input
        type="tel"
        maxlength="40"
        value={@details.value.phone}
        on.input={@details.change(it => it.phone = copy value)}
      />
    </label>
    <button class="primary" on.click={Window.print()}>
      <Icon name={icons.printer}/>"Print {count.with_noun("notice", "notices")}"
    </button>
    if not breaches(desk.plan, desk.day).is_empty() {
      <p class="verdict broken">
        <Icon name={icons.triangle_alert}/>"This plan still cuts off a protected place."
      </p>
    }
  </div>
}

view DoorNotice(notice: Notice) {
  <article class="door-notice">
    <header><span>"Town of Millbrook · Public Works"</span><strong>"Paving notice"</strong></header>
    <h2>{notice.street.title}</h2>
    <p class="date">
      "Date: "
      <Blank text={@details.value.date.map(date => locale.date(date, style: :full)) else ""}/>
    </p>
    <p>"Some driveways on your street will have no way in or out:"</p>
    <ul class="street-hours">
      for span in notice.hours.spans key span { <li>{wording.span(span)}</li> }
    </ul>
    <h3>"No access at your address"</h3>
    <dl>
      for i, entry in notice.entries key i {
        <div>
          <dt>{entry.address.title()}</dt>
          for span in entry.hours.spans key span { <dd>{wording.span(span)}</dd> }
          if entry.hours.is_empty() { <dd class="muted">"Open all day"</dd> }
        </div>
      }
    </dl>
    <footer>
      <p>
        "If you need your car in those hours, move it out of the neighborhood beforehand. Please keep tires, feet and paws off the hot asphalt."
      </p>
      <p class="phone">"Questions: " <Blank text={@details.value.phone}/></p>
    </footer>
  </article>
}

// What isn't filled in prints as a line to write on.
view Blank(text: Str) {
  <b class.blank={text.is_blank()}>{text}</b>
}
