# Pool Plant Valve Lineup

A pipe diagram of a pool's plant room that shows where water will go, and checks a procedure one valve at a time. It opens on an example with two pumps, a sand filter and a full backwash. There's no server, and everything is saved in the browser.

It's written in Stet, whose pages are experimental, and it has been tried only in Chromium.

    stet run --watch    # serves it at http://127.0.0.1:8080, with Node 22.15 or later
    stet test           # some of the page tests need Chromium
    stet prove

## Using it

- **Operate.** Click valves, pumps and dosers. Moving water is colored, and any fault is named at once.
- **Procedures.** Play one, or press Record and click its steps in order. Steps can be reordered, given notes and printed as a checklist. If a step is supposed to drain, press "It's meant".
- **Practice.** Do a procedure from memory. A wrong click shows what it would have done. Valves that follow one another can be done in any order that still passes.
- **Isolate.** Click a part to see what to stop and which valves to close, and save that as a procedure.
- **Draw.** Add parts, drag them, and join their dots with pipes. A part that's put on a pipe is cut into it. Pipes that only cross aren't joined.

The Plant room menu saves everything to a file, opens one, or starts a blank sheet. Press ? for the keys.

## The rules

These are proved for every drawing and lineup, in site/src/rules. The proofs are about calls that return, and don't rule out a panic or a hang.

- **Water never crosses a closed valve, or goes backward through a one-way valve.** It keeps to what's drawn, and wherever it moves it has an open path from a pool, and one on to a pool or a drain. (flow.stet)
- **A lineup has no faults just when** every running pump and doser has water moving through it, and every open path from a pool to a drain is one that's meant. (faults.stet)
- **A procedure passes just when** there are no faults at its start or after any of its steps, and every step's part is still on the drawing. (procedure.stet)
- **An isolation list cuts every drawn path between the part and any pool or drain,** and has only valves, never the part itself. When the answer is that none can, there is such a path with no other valve on it. (isolation.stet)
- Every pipe joins two parts that exist, and a new part never takes the id of one that's on the drawing. (plant.stet)

These are only tested.

- **Which of the open pipes water really moves along, and which way.** A simple pressure model decides that (pressure.stet), and so it decides whether a pump is blocked or a doser is in a dead leg. It's tested on cases worked out by hand, and on generated plants. Whatever it says, it's proved that a pump or a doser can't pass while it's running with no open path in, or none out.
- That an isolation list has the nearest valves, and what has to be stopped first.
- Which fault is named, the water's colors, the routes of pipes, recording, practice, saving, Undo, and all that the page draws and says.

## Where the brief was silent

- The plant room is below its pools, so any open path to a drain counts as draining, even through a stopped pump. All pools are at one level.
- Draining is unintended unless the step says otherwise. "Backwashing F1" allows only paths that go backward through F1, and "rinsing F1" only those that go forward. "Draining the pool" allows any, and is what it takes to wash two filters at once. A procedure can't start while draining. It can end that way, and then says so.
- Water that only goes round a closed loop isn't flow, and an end with no pipe is capped.
- Isolation trusts neither one-way valves nor stopped pumps, and cuts paths from drains as well as pools. So the last valve before a drain can't be isolated.
- There are no flow rates, pressures or times. It's a training aid, and is only as right as its drawing.

## The code

In site/src, rules/ has no vars or views, diagram/ draws a plant, and modes/ has the five tabs.

It uses Stet's look, icons, tabs, menus, dialogs, toasts, tooltips, shortcuts, uploads, sortable, zoomable and undo. It leaves out extra/panes, since the side panel needs only one width and moves under the diagram on a phone.
