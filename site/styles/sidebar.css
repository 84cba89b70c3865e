/* The costs, the problems and the editors. */

.sidebar { display: grid; grid-template-columns: minmax(0, 1fr); gap: 12px; font-size: 13px }
.sidebar .panel { display: grid; grid-template-columns: minmax(0, 1fr); gap: 8px; padding: 12px 14px 14px }
.sidebar :is(h2, h3, p, dl, dd) { margin: 0 }
.sidebar h2 { display: flex; gap: 6px; align-items: center; font-size: 16px; letter-spacing: 0 }
.sidebar h3 { padding-top: 8px; border-top: 1px solid var(--rule); font-size: 14px }
.sidebar dl { display: grid; grid-template-columns: 1fr; gap: 3px 16px }
.sidebar dl > div { display: flex; justify-content: space-between; gap: 6px }
.sidebar dt { color: inherit; font: inherit }
.sidebar dd { font-variant-numeric: tabular-nums }
.remark { color: var(--muted-foreground); font-size: 12px; text-wrap: wrap }

@media (width >= 1000px) {
  .sidebar { grid-row: span 2; position: sticky; top: 12px; max-height: calc(100dvh - 24px); overflow-y: auto }
}

/* The bill */

.total { display: flex; align-items: center; justify-content: space-between }
.total b { font: 600 30px/1 var(--font-heading) }

/* A large sum shortens the words beside it, since a second line would move the editor. */
.bill :is(dt, .remark) { overflow: hidden; text-overflow: ellipsis; white-space: nowrap }

.shares { display: flex; gap: 1px; height: 10px; overflow: hidden; border-radius: 5px }
.sidebar .parts { grid-template-columns: repeat(2, minmax(0, auto)); font-size: 12px }
.parts i { display: inline-block; width: 8px; height: 8px; margin-right: 4px; border-radius: 2px }
.stonework { background: var(--mortar) }
.erecting { background: var(--going-up) }
.renting { background: color-mix(in srgb, var(--steel) 55%, var(--sheet)) }
.removing { background: var(--coming-down) }

.choices > div {
  --bar: color-mix(in srgb, var(--steel) 16%, transparent);
  padding: 3px 7px;
  border-radius: 4px;
  background: linear-gradient(90deg, var(--bar) var(--share), transparent 0);
}

.choices > .chosen { --bar: color-mix(in srgb, var(--going-up) 26%, transparent); font-weight: 600 }

/* Problems */

.sidebar .finding {
  display: grid;
  gap: 2px;
  justify-content: start;
  padding: 7px 10px;
  border-left: 3px solid var(--alarm);
  border-radius: 4px;
  background: color-mix(in srgb, var(--alarm) 8%, transparent);
  text-align: left;
  overflow-wrap: anywhere;
}

.problem { display: flex; gap: 6px; color: var(--alarm); font-size: 12.5px; overflow-wrap: anywhere }
.problem svg { flex: none; width: 14px; height: 14px; margin-top: 2px }

/* Editors */

.editor > header { display: flex; gap: 2px; align-items: center; margin: -4px -6px -4px 0 }
.editor > header h2 { margin-right: auto }

.fields { display: grid; grid-template-columns: repeat(2, minmax(0, 1fr)); gap: 6px 8px }
.fields.levels { grid-template-columns: repeat(3, minmax(0, 1fr)) }
.fields .whole-row { grid-column: 1 / -1 }
.editor .fields label { gap: 2px; font-size: 12px }
.editor .fields label:has([type=checkbox]) { gap: 6px }
.editor .fields :is(select, input:not([type=checkbox])) { width: 100%; min-height: 30px; height: 30px; padding-block: 0; font-size: 13px }

.waits { display: grid; gap: 2px }
.editor .fields .waits input { width: auto; min-height: 24px; height: 24px }
.waits [role=option] { flex-wrap: wrap; gap: 0 8px; overflow-wrap: anywhere }

.suggestions { display: grid; gap: 6px }
.sidebar .suggestion { justify-content: space-between; height: auto; padding: 5px 10px; font-size: 13px; text-align: left }
.suggestion small { display: block; color: var(--muted-foreground); font-size: 11px; font-weight: 400 }

/* The guide */

.guide ul { display: grid; gap: 6px; margin: 0; padding: 0; color: var(--muted-foreground); list-style: none }
.guide li { margin: 0 }
.guide b { color: var(--foreground); font-weight: 600 }
.guide details { margin: 0; padding: 0; border: 0 }
.guide summary { padding: 0; font-size: 13px }
.guide details > :not(summary) { margin-top: 6px }

/* With no room beside the timeline, the costs follow it, and an editor rises over the page. */
@media (width < 1000px) {
  .sidebar { grid-template-columns: repeat(auto-fit, minmax(min(300px, 100%), 1fr)); align-items: start }

  .sidebar .editor {
    position: fixed;
    inset: auto 0 0;
    z-index: 10;
    max-height: 42dvh;
    overflow-y: auto;
    border-radius: 14px 14px 0 0;
    box-shadow: 0 -4px 24px #0004;
  }

  .app:has(.editor) { padding-bottom: 44dvh }
  .app:has(.bar.held) .editor { opacity: 0 }
}
