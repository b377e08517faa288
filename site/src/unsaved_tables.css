.unsaved { --gap: 0.25rem }
h2 { margin: 0; font-size: 1.15rem }
li { align-items: center }
strong, small { white-space: normal; overflow-wrap: anywhere }
