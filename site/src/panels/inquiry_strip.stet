// What's left of the inquiry while one of its reruns is on the map.
import ../asking

pub view InquiryStrip(suspect: Str) {
  <div class="strip" role="group" aria-labelledby="stand-in">
    <p id="stand-in">"Ghost: without {suspect}"</p>
    <button autofocus on.click={asking.open()}>"Back"</button>
    <button on.click={asking.close()}>"Close"</button>
  </div>
}
