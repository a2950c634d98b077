.book {
  display: flex;
  flex-direction: column;
  height: 100%;
  background: #f8f2e6;
  color: #2b231d;
}
.pages { flex: 1; min-height: 0; overflow-y: auto; padding: 10px 12px 48px; scroll-padding-block: 25%; }

.top { display: grid; grid-template-columns: 1fr auto; align-items: center; gap: 6px; margin-bottom: 6px; }
.places {
  display: block;
  width: 100%;
  padding: 7px;
  border: 1px dashed #bfae92;
  border-radius: 8px;
  color: #6d5f4f;
  text-align: center;
}
.places[aria-pressed="true"] { border-style: solid; background: var(--limelight); color: inherit; }

.speech { padding: 4px 8px 8px 12px; border-radius: 8px; }
.speech.current { background: white; box-shadow: 0 1px 5px #4a351a2e; }
.speech header { display: flex; align-items: center; gap: 8px; min-height: 26px; }
.speech h3 {
  margin: 0 auto 0 0;
  color: var(--actor);
  font-size: 11.5px;
  font-weight: 700;
  letter-spacing: 0.09em;
  text-transform: uppercase;
}
.speech p { margin: 0; font: 17.5px/1.55 var(--font-script); overflow-wrap: anywhere; }
.loss { color: #b3261e; font-size: 12px; white-space: nowrap; }
.no-actor h3 { color: #77695a; }

.word { display: inline; width: auto; min-height: 0; padding: 0; border-radius: 3px; font: inherit; }
.word.unspoken { color: #6d5f4f; font-style: italic; }
.word.masked { text-decoration: underline 2px #d9382f80; text-underline-offset: 4px; }
.word:hover { background: #efe0bd; }
.word[aria-current="true"] { background: var(--limelight); box-shadow: 0 0 0 2px var(--limelight); }

/* A word and its flags wrap together. */
.cued { display: inline-block; }
.flag {
  display: inline-block;
  width: auto;
  min-height: 0;
  margin-left: 3px;
  padding: 0 6px;
  border-radius: 9px 9px 9px 1px;
  background: var(--actor);
  color: white;
  font: 600 10.5px/17px var(--font-sans);
  vertical-align: 4px;
}

.tempo { color: #6d5f4f; font: italic 12px var(--font-sans); white-space: nowrap; }
.speech header button { color: #8b7b68; }
.cut h3, .cut .cued { opacity: 0.55; }
.cut .word { opacity: 1; text-decoration: line-through; }

footer {
  display: flex;
  flex: none;
  align-items: center;
  gap: 8px;
  height: 52px;
  padding: 0 14px 0 24px;
  border-top: 1px solid #e2d6bf;
  color: #6d5f4f;
  white-space: nowrap;
}
footer select { flex: 1; min-width: 0; }
