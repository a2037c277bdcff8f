// What a visitor sees in place of any screen that needs an account.
import icons { Icon }
import ./sign_in { SignInForm }

pub view Welcome() {
  <main class="welcome">
    <div class="stack">
      <Icon name={icons.chart_scatter} class="emblem"/>
      <h1>"Courses Like This One"</h1>
      <p class="lead">
        "A required lecture for three hundred isn't a seminar for twelve. See where your course stands among those of a similar size, level and compulsion."
      </p>
      <p class="muted">
        "New here? Create an account with the email address that the research office has for you, and your courses will be waiting."
      </p>
    </div>
    <SignInForm/>
  </main>
}
