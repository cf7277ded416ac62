// What a visitor sees: how the swap works, and the way in.
import icons { Icon }
import ./sign_in { SignInForm }

pub view Welcome() {
  <main class="welcome">
    <div class="stack">
      <p class="wordmark"><Icon name={icons.backpack}/>"School's Closed Again"</p>
      <h1><span>"Take one day off. "</span><span>"Get another covered."</span></h1>
      <p class="lead">
        "Swap school closure days with another family from your school. You have their children one day, and they have yours on another."
      </p>
      <ol class="steps">
        <li>"Mark the days you could host, and the days you can't."</li>
        <li>"See who you could swap with, hardest days first."</li>
        <li>"One of you proposes, the other accepts, and both days are settled."</li>
      </ol>
    </div>
    <SignInForm/>
  </main>
}
