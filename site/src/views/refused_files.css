.refused { overflow-wrap: anywhere }
p { margin: 0.25rem 0; font: inherit }
