// Goes around what a relative typed, wherever it's shown. The browser would otherwise lay a Hebrew
// or Arabic name out as if it were English, or translate a name such as Hope with the page.
pub view AsTyped(children: view()) { <bdi translate="no">children()</bdi> }
