// What people see before they've signed in, and what a manager sees before the desk is set up.
import ./layout { Logo }
import ./sign_in { SignInForm }

// Each has a department's color and a job's size.
const sample_queue: [(Int, Int)] = [(1, 3), (2, 2), (3, 2), (1, 2), (3, 4), (1, 3), (2, 3)]

pub view Welcome() {
  <main class="welcome">
    <div class="stack">
      <p class="named"><Logo/><b>"Top Request"</b></p>
      <h1>"You pick what matters. The queue keeps it fair."</h1>
      <p class="muted">
        "Each department puts its own requests for the reporting team in order. The next job comes from whichever has used the least of its share."
      </p>
      <figure class="ribbon" aria-hidden="true">
        <div>
          for index, job in sample_queue key index {
            <span class="strand tint-{job.0}" style.flex-grow="{job.1}"><b>"{index + 1}"</b></span>
          }
        </div>
      </figure>
    </div>
    <SignInForm/>
  </main>
}

pub view FirstSteps() {
  <div class="card stack">
    <h2>"Set up the desk"</h2>
    <ol>
      <li>
        <a href="/shares">"Add each department"</a>", and give it a share of the team's time."
      </li>
      <li>
        <a href="/people">"Invite people"</a>": a lead for each department, and your analysts."
      </li>
      <li>"Leads then add their requests, and each joins the queue once it has an estimate."</li>
    </ol>
  </div>
}
