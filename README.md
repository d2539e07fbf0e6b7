# Pool Plant Valve Lineup

This web page teaches new operators at a leisure center to work a pool's plant room. A supervisor draws the pipework, and records procedures by clicking valves and pumps in order. After each click, the page colors where the water goes and warns of any fault, such as a blocked pump. It also lists the valves that isolate a part for repair.

It's a training aid. It has no flow rates, pressures or times, and is only as right as its drawing.

## Starting it

You need Stet, and Node 22.15 or later. Run this in the project's folder, and open http://127.0.0.1:8080.

    stet run --watch

The page has no server of its own, and saves everything in the browser. Stet's pages are experimental, and this one has been tried only in Chromium.

## Recording a backwash

A backwash cleans a filter by running water backward through it to the drain. A first visit opens on an example plant room, in which the pump P1 sends the pool's water through the sand filter F1, and the doser D1 adds chlorine. Every part is in the position that the drawing gives it, which the page calls *normal running*.

1. Go to the **Procedures** tab, and press the **+** beside the procedure's name. Type a name, and press **Start recording**. The page says "There are no steps yet."
2. Click **D1** and then **P1** to stop them. Click **V6** and **V7** to close the filter's inlet and outlet, and **V8** to open its waste. Each click is a step, and is checked at once. The page says "No faults. No water is moving."
3. Click **V9**, which opens the way backward through the filter. The page says "Unintended draining. Main pool is open to Drain through V1, V2, V3, V9 and V8." The verdict above the steps is "Fails at step 6."
4. A backwash is supposed to drain, so press **It's meant: backwashing F1**. That gives the step a *mark*, which excuses this draining and no other. The verdict is now "Unfinished. So far it ends with Main pool still draining."
5. Click **P1** to run the wash. The page says "No faults. Water is going backward through F1 to Drain." Click **P1**, **V9** and **V8** to end it.
6. A rinse settles the sand. Click **V10** and **V6**, press **It's meant: rinsing F1**, and click **P1**. The page says "No faults. Water is going through F1 to Drain."
7. Click **P1**, **V10**, **V7**, **P1** and **D1** to put everything back, and press **Finish**. The verdict is "Passes, with no faults at any step." Below the steps, the page says "Ends in normal running."

The five tabs do these jobs.

- **Operate** lets you click valves, pumps and dosers freely, and records nothing.
- **Procedures** plays a procedure, or adds to it when you press Record. Its steps can be reordered, given notes and printed as a checklist. To record a repair itself, press "Add a work step" and click the part to work on.
- **Practice** has a trainee do a procedure from memory, pressing "Do the work" at a work step.
- **Isolate** lists what to stop and which valves to close before the part that you click is opened up. You can save that list as a procedure. "Plan the repair" lays out the whole job, with any changeover to a standby or a bypass, and you can save that too.
- **Draw** is where you add parts, drag them, and join their dots with pipes. You can also flag a valve there as *seized*, which means that it can't be turned.

The Plant room menu saves everything to a file, opens one, or starts a blank sheet. Press ? for Help and the keys.

## What's proved and what's only tested

The brief, SPEC.md, has three rules. Each is proved for every drawing and every *lineup*, which is the position of all the valves, pumps and dosers.

1. **Water never crosses a closed valve, or goes backward through a one-way valve.** The diagram is given exactly that water to color. (flow.stet, scene.stet)
2. **A procedure passes only if every intermediate step does.** It passes just when neither its start nor any step has a fault, and it ends with no pool open to a drain. (procedure.stet)
3. **An isolation list cuts every drawn path to the part, or the page says that none can.** Those are the paths between the part and any other pool or drain. When none can, there is such a path with no other valve that can be closed. (isolation.stet)

Much else is proved about faults, marks, work steps, seized valves, plans and Practice. Under "The rules" below, each item that ends with "Proved in" is proved, and **all the others are only tested.** So are the choices that the rules leave open, such as which of several paths a warning shows, which color the water gets, which way round a pipe goes, and how many later steps a new mark reaches. So is reordering steps.

The proofs share three limits.

- They're about the answers that the page works out. All that it draws and says is only tested, including which lineup each tab shows. Nor do the proofs rule out a panic or a hang.
- They take each kind of part to be as part.stet describes it.
- **Whether water is pushed, along which of the open pipes, and which way, is only tested.** A simple pressure model decides that (pressure.stet). Blocked pumps, dosing without flow, dirty water and "keeps the pools running" all rest on it.

Three hard jobs that aren't proved are compared with slow models.

- The flow is compared with an exact model of the same physics, on generated plants of up to 19 parts (exact_flow.tests). Each circuit also has to flow as it would with nothing else on its pools, and a lone pump with an open way and no short circuit has to move water. Larger plants have only a few cases worked by hand.
- A plan's changeover, or the answer that there's none, is compared with trying every changeover in every order. That's on generated plants of up to about 30 parts, with and without seized valves (repair.tests). Nine plants of about 100 parts have answers worked by hand (changeover.tests), and a plan for each took under a second in Chromium.
- That a pipe touches a part only if it has no way round is compared with a flood of the free space, on generated drawings. Every pipe that can be added to the example is tried too (routing.tests).

Two things are checked each time that they happen. A change to the plant room isn't saved unless the room could be read back, which keeps a new step from naming a part that never existed (saved.stet). A changeover that the search proposes is judged as a whole plan, and isn't shown unless it keeps the pools running (repair.stet).

To check all this yourself, run `stet prove` and `stet test`. Some of the tests need Chromium.

## The rules

### Water

- Water keeps to what's drawn. Wherever it moves, it has an open path from a pool, and one on to a pool or a drain. Proved in flow.stet.
- If the pressure model pushes water along a whole open route from a pool to a pool or a drain, all of that route flows, and no pump or doser on it is blamed. Proved in flow.stet and faults.stet.
- No water moves in a dead leg or a closed loop, even if a stream runs past it. That's any open pipework that's joined to the pools and drains by one joint at most, other than a pool's dot. Proved in loops.stet and flow.stet.
- A side stream between two tees is flow, and so is a loop with both ends on one dot of a pool.
- An end with no pipe is capped, and pipes that only cross aren't joined. Pipes that meet at a drain are joined, as at a tee, so draw two drains for an air gap.
- A pool is one body of open water. A pump never moves water in a circuit that it meets only at a pool. Which of a pool's two dots a pipe is on changes no fault, mark, warning, list or plan.
- All pools are at one level, and the plant room is below them. So any open path to a drain counts as draining, even through a stopped pump.
- A pool is draining if it has an open path to a drain, or to either dot of a pool that's draining. Proved in draining.stet.

### Faults

- A lineup has just these faults. A running pump with no water moving through it is a *blocked pump*, and such a doser is *dosing without flow*. An open path from a pool to a drain that the mark doesn't excuse is *unintended draining*, and its warning is given such a path. The last is *dirty water*, whose warning is given a filter that's being washed. Proved in faults.stet.
- A pump or a doser that's running in a dead leg or a closed loop, or with no open path in or out, is always a fault. Proved in faults.stet.
- A pump with an open way can still be blocked, if other pumps hold it back or all of its water comes straight back to it.
- A filter is being washed while water moves backward through it, or moves through it under a mark of rinsing it. There's dirty water, which no mark excuses, if moving water reaches a pool and the last filter on its way is being washed. There also is if a running pump sends water to a filter that's being washed, and to a pool through no filter. A way ends at the first pool that it reaches. Proved in washing.stet.
- There's one warning of draining and one of dirty water at a time, however many paths there are. The outline of dirty water runs to the pool from the filter, or else from the pump.

### Marks

- A mark remembers the pools that could drain when it was given, and excuses no other, however the drawing and the lineup have changed since. "Backwashing F1" excuses only paths that go backward through F1, and "rinsing F1" only those that go forward. "Draining the pool" remembers which valves were open, and excuses any path by those. Any other valve on an open path to a drain is a fault, unless it opens only onto a dead end. Proved in marks.stet, faults.stet and detours.stet.
- A valve opens onto a dead end if water can get from it to a drain only by going back through a joint that it had to pass on its way there. That includes a closed loop, and a branch that a one-way valve shuts off. A pool's two dots count as one joint. Among several one-way valves or running pumps, the page may also count a path that crosses itself.
- A recorded click never makes a mark. A new step has the mark of the one before, or none. Proved in procedure.stet.
- A mark carries on from click to click until its own pools stop draining. So a click that drains another pool is a fault, and taking that click back mends it.
- Where it's offered, "It's meant" gives a new mark, which clears its own step's draining fault and gives no other step one. It changes only marks, from its own step on, and the only mark that it gives is the one for its own step's lineup. Proved in procedure.stet.
- It offers a backwash if one would do, or else a rinse, and only otherwise "draining the pool". Of several filters that would do, it names the one nearest the drain, whichever was drawn first: water can go on from that one to a drain through none of the others. Proved in meant.stet.
- It never clears the dirty water that its own step shows. It's held back if it would, and only where the warning blames the filter that the old mark is rinsing, and the new mark would end that rinse. Proved in meant.stet and procedure.stet.
- The button is hidden where it's held back. Operate gives, keeps and drops its mark as a recording does, and there any change to the drawing ends the mark too.
- A saved mark keeps its filter, pools and valves. So one that misses a pool which drains through another fails until "It's meant" is pressed again. A mark in an older saved room takes its own step's pools and valves as the room is opened, and keeps them.

### Procedures and work steps

- Each step's picture is the lineup that the steps so far have left, and its tick or warnings are for that lineup and that step's own mark. A step also has a fault if its part has left the drawing. The start has no mark, so a procedure can't start while draining. Proved in procedure.stet.
- A procedure that ends with a pool draining keeps its steps' ticks, though it fails under any mark. The verdict names the pool, unless it has a failing step to report. While it's being recorded, it's shown as unfinished.
- A work step switches nothing, and is otherwise like any step. Under any mark, it's "Not isolated" just when the closed valves leave a drawn path between its part and another pool or a drain, or shut a running pump or doser in with it. A normally closed valve counts, and the part itself doesn't. The warning is given such a path, or else exactly those pumps and dosers. Proved in work.stet and procedure.stet.
- A work step's list to lock off has exactly the closed valves at the edge of the shut-in pipework, and the pumps and dosers within it. Proved in work.stet.
- That list is shown once the step passes, and its locks alone keep the part isolated.

### Isolation lists

- A list trusts neither one-way valves nor stopped pumps, and cuts paths from drains as well as pools. So the last valve before a drain can't be isolated. A list has only the nearest valves that aren't seized open, and never the part itself. Proved in isolation.stet.
- It names every pump and doser that's shut in with the part, normally running or not, including the part itself. Proved in shutdown.stet.
- It names any other normally running pump or doser only if that would lose its flow, and any other normally stopped one only if that couldn't safely be running. To find out, the page closes the listed valves, stops the normally running ones that it lists, opens the valves on the stopped one's own list apart from the listed and the seized ones, and starts it. Any fault lists it, even one that's there anyway. So a standby pump behind a valve that's seized shut is listed.
- A list that's saved as a procedure stops every pump and doser that's shut in, and ends with every listed valve closed. It stops dosers, then pumps, and then closes valves. It opens and starts nothing. Proved in shutdown.stet.
- A saved list is out of date just when its part has gone, or its steps never close enough valves at once to cut every drawn path to the part. A procedure that was recorded by hand, or saved by an older build, is never out of date. Proved in shutdown.stet.
- A saved list keeps its steps. While it's out of date, it's marked so and can't be practiced.

### Repair plans

- Every plan has a work step, has its part isolated there, and starts and ends in normal running. Proved in repair.stet.
- Its steps are a changeover, then Isolate's list as if the changeover were normal running, the work, and each earlier step that changed anything undone, last first. A changeover opens normally closed valves and then starts normally stopped pumps, and never switches the part, a listed valve or a doser.
- A plan is said to *keep the pools running* only if it passes, every normally filtered pool but the part is filtered after every step, and no step has one pool's moving water reach another that doesn't normally get it. A pool is filtered while water that leaves it goes forward through a filter and comes back. Here too, a way ends at the first pool that it reaches. The pools that a plan names as unfiltered are exactly those, apart from the part, that lose their filtering at some step. Proved in repair.stet and circulation.stet.
- A plan has the changeover with the fewest switches that does all that, from none up to four. The page then says that it keeps the pools running, unless no pool but the part is normally filtered. If no changeover will do, as when normal running has a fault, the plan has none, and may not pass.
- A tie between changeovers goes to the one with the part that was drawn first, then the next, and so on. Its valves, and then its pumps, are switched in the order that they were drawn, or else in the first order that keeps the pools running.
- The search for a changeover stops after a fixed amount of work, so a drawing gets the same plan on any device. The page then says that it gave up, and not that there's no way. That happens when many changeovers look possible from the pipework and then fail, such as a cross-connection that mixes two pools, in a circuit with some 15 or more other bypasses.
- A saved plan is an ordinary procedure, and doesn't remember that it kept the pools running. After a change to the drawing, plan it again to see that.

### Seized valves

- A seized valve is in its normal position in every picture of a procedure. A step or a start has the fault "Seized valve" just when it asks for the other position, under any mark. In a procedure that passes, every part goes where it's asked to. Proved in lineup.stet and procedure.stet.
- It's stuck there in every other tab too, and all the tabs mark it with a cross and the word. A click on it switches and records nothing, and the page says that it's seized. Changing its normal position in Draw changes where it's stuck. It can be worked on like any part, which doesn't clear the flag.
- Saved steps aren't rewritten. One that asks for the position that the valve is stuck in says "seized shut" or "seized open", in a plan, in a procedure and in print. A saved list that closes a valve which has seized open fails, and is out of date unless its other valves still cut every path.
- No step of a new list or plan asks for a seized valve's other position, and no changeover has a seized valve. Proved in shutdown.stet, changeover.stet and repair.stet.
- So a list goes on to the valves beyond one that's seized open. The page names that valve under "Shut in along with it", or as the reason that none can isolate the part. One that's seized shut stays on the list, shown as "seized shut", since it still needs a lock.

### Practice

- Practice first leaves out the steps that only confirm a position. Those that are left start and end as recorded, and include every work step. Proved in drill.stet.
- All the other steps are kept, in their order, and still pass. The rules below are about those steps.
- A click is accepted only as part of an order that passes, and that ends in the recorded lineup. If the order so far passes, the step that a hint gives is accepted. Proved in drill.stet.
- Only valves change places. Work, and each step that's meant to drain, is done in the same lineup whatever the order. "Do the work" is accepted only when a work step is next, and its part is isolated. Proved in drill.stet.
- No step changes places across a work step. The plant also has to be just as it was recorded wherever a run of valves turns from going out to coming back, as when two are closed for a job and then reopened. Otherwise, valves that follow one another can be done in any order that passes. In a run of more than eight, the search may give up and refuse an unusual order that would have passed.
- A wrong click is a slip, and shows what it would have done. Each click on a seized valve is a slip, even straight after another. So is each press of "Do the work" that's out of turn, and its warning is about the next work step's part, or the last one's if the work is done.

### Drawing and saving

- A part that's put on a pipe is cut into it. An arrow key moves a part to the next cell that has room. In Operate, a part goes back to its normal position if it's changed in Draw.
- A pipe is drawn round every part, tees and drains included, and touches its own two only at its ends. Pipes run on a grid of half cells, and stay on the sheet. So a dot that's hard against another part has no way round, unless its pipe goes straight to that part's dot. Nor has a dot on the sheet's edge, whose pipe crosses its own part.
- Every pipe has a route, which lists each part that it touches anywhere but at its two ends. Proved in routing.stet.
- The route lists no other part. Draw warns of a pipe that has no way round, naming its ends and the part that it crosses. The banner names the first such pipe, and the panel lists them all.
- A step names its part by an id. No edit to the drawing gives a new part an old part's id or changes a part's kind, and every pipe joins two parts that exist. A saved room is read only if its procedures name no id that a new part could be given. Proved in plant.stet and room.stet.
- Undo, opening a file and a save in another browser tab aren't edits, and can bring an id back. Operate and Isolate let go of a part whose id has come to mean another.
- Undo takes back the last change to the drawing or the procedures, whichever tab is showing. It lasts until a reload or a save in another browser tab.
- A sound room reads back as it was saved, even with very large ids. No valve in an older room is seized.
- A saved room is refused if its parts overlap or share a tag, a step names a part that never existed, anything but a valve is seized, or its ids have run past 2^53. The page then shows the example, and offers to save the refused room to a file until the first change replaces it.

## Known limits

- **The page knows of a rinse only by its mark.** Replacing that mark while there's no warning of dirty water still ends the rinse, and from then on the filter's water counts as clean. That includes the later steps that the new mark reaches, which can lose their warnings.
- **"Draining the pool" isn't offered where a backwash or a rinse would fit.** So dumping some filtered water while the plant runs can only be marked as a rinse, which makes it dirty water.
- **A very small flow counts as none.** So the far end of a manifold with about 20 branches side by side, or 14 that run to a drain, is shown still, and a doser there gets a false "Dosing without flow".
- **A part that's removed drops out of a procedure's start without a fault.** Only a step that names it fails.
- **Isolate doesn't warn when following its list causes a fault.** A list is checked only once it's saved as a procedure, or planned.
- **A saved list doesn't go out of date when it misses a pump or a doser** that's drawn later. It still passes, though a work step at its end would be "Not isolated".
- **A pool that's filtered by way of a balance tank doesn't count as filtered,** since a tank can only be drawn as a pool. Its plans use no standby pump or bypass, and stop the plant without saying that a pool goes unfiltered.
- **Practice doesn't ask for the steps that only confirm a position,** so a trainee isn't taught to make sure of a standby pump or a normally closed valve.
- **Where a valve's name is written across its neighbor, a click there switches the named valve.**
- **A pipe can run under a part's label,** since pipes go round only the parts themselves.
- **A sheet that's packed tight is slower to draw.** With about 100 parts and most of their pipes hemmed in, finding the routes takes about half a second in Chromium, each time that the drawing or the tab changes.

## The code

In site/src, rules/ has no vars or views, diagram/ draws a plant, and modes/ has the five tabs. The longer proofs are in rules/proofs/. Tests make their plants with rules/sketch.tests and rules/random_plants.tests, and page tests share modes/actions.tests.

The page uses Stet's look, icons, tabs, menus, dialogs, toasts, tooltips, shortcuts, uploads, sortable, zoomable and undo. It leaves out extra/panes, since the side panel needs only one width and moves under the diagram on a phone.
