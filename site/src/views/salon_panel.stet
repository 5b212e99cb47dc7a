// One customer's card, and the ways to meddle with her or with everyone.
import browser
import widgets/dialog
import ../art/portrait { portrait }
import ../art/sketch { fitted }
import ../canvas/felt_tip
import ../programme
import ../rules/customers { Customer, worst_exaggerator }
import ../rules/hearing { Listener }
import ../rules/salon { Blast, last_chair }
import ../show
import ../wording

pub view SalonPanel() {
  <Card customer={programme.customer}/>
  <Everyone/>
}

view Card(customer: Customer) {
  live chair = show.salon.chair_of(customer)
  live dryer = show.salon.dryers[@chair]
  live listener = Listener.seated(show.salon, @chair)

  <select aria-label="Customer" value={customer} on.change={programme.introduce(value)}>
    <Seating/>
  </select>
  <div class="entry customer">
    <canvas
      class="doodle"
      key={customer}
      width="170"
      height="200"
      aria-hidden="true"
      on.mount={felt_tip.draw_alone(element, fitted(portrait(customer, :smug), 100, 120), 108)}
    ></canvas>
    <div>
      <p class="habit">{customer.habit.label}</p>
      <p>{customer.about}</p>
      <small class="blame" id="odds">
        if show.attempt is some(attempt) {
          {wording.luck(attempt.wish.slips_at(customer), @listener)}
        } else {
          {wording.odds(@listener)}
        }
      </small>
    </div>
  </div>
  <div class="buttons" role="group" aria-label="This dryer">
    for blast in Blast.all {
      <button aria-pressed={@dryer.blast == blast} on.click={show.set_blast(@chair, blast)}>
        {blast.label}
      </button>
    }
  </div>
  <button on.click={show.set_lifted(@chair, not @dryer.is_lifted)}>
    if @dryer.is_lifted { "Lower the hood" } else { "Lift the hood" }
  </button>
  <Swap customer={customer}/>
}

view Swap(customer: Customer) {
  var other = Customer.vera

  <div class="buttons">
    <select aria-label="Swap seats with" value={edit @other}><Seating/></select>
    <button disabled={@other == customer} on.click={show.swap(customer, @other)}>
      "Swap seats"
    </button>
  </div>
}

view Seating() {
  for chair, customer in show.salon.seating key customer {
    <option value={customer.name}>"{chair + 1}. {customer.title}"</option>
  }
}

view Everyone() {
  live is_lent = show.attempt is not none

  <h2>"The whole salon"</h2>
  <button
    disabled={show.salon.seating[last_chair] == worst_exaggerator}
    on.click={
      show.move(worst_exaggerator, last_chair)
      programme.introduce(worst_exaggerator)
    }
  >
    "Worst exaggerator to the end"
  </button>
  <div class="buttons">
    for blast in Blast.all {
      <button disabled={@is_lent} on.click={show.set_every_blast(blast)}>"All {blast.name}"</button>
    }
  </div>
  <div class="buttons">
    <button disabled={@is_lent} on.click={show.set_all_lifted(true)}>"All hoods up"</button>
    <button disabled={@is_lent} on.click={show.set_all_lifted(false)}>"All hoods down"</button>
  </div>
  <button disabled={@is_lent} on.click={await put_back()}>"Put the salon back as it was"</button>
}

fn put_back() {
  detail = "Every seat, dial and hood will be as it was at first. The town will stay as it is."
  if await dialog.confirm(
    "Put the salon back?",
    detail: detail,
    accept: "Put it back",
    is_destructive: true,
  ) {
    show.put_salon_back()
  }
}
