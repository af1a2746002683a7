import ./store { Side }

// Says what had to change for an older quote to open, until someone dismisses it.
pub view MendsNotice(side: Side) {
  if store.mends.is_empty() { return }
  <div class="alert warning notice mends" role="alert">
    <div>
      <p>"This quote was saved under older rules for upgrades, and had to be changed."</p>
      <ul>
        for at, mend in store.mends key at { <li>{mend.message()}</li> }
      </ul>
    </div>
    <button on.click={store.dismiss_mends(side)}>"Got it"</button>
  </div>
}
