# Pool Plant Valve Lineup

A pipe diagram of a pool's plant room that shows where water will go, and checks a procedure one valve at a time. It opens on an example with two pumps, a sand filter and a full backwash. There's no server, and everything is saved in the browser.

It's written in Stet, whose pages are experimental, and it has been tried only in Chromium.

    stet run --watch    # serves it at http://127.0.0.1:8080, with Node 22.15 or later
    stet test           # some of the page tests need Chromium
    stet prove

## The owner's rules

1. **A mark excuses only the draining that it was given for.** "It's meant" gives a mark, which remembers the pools that could drain then. "Draining the pool" also remembers which valves were open. An open path to a drain from any other pool is unintended draining. Under "draining the pool", so is one through any other valve, unless that valve opens only onto a dead end. The warning shows that path, and "It's meant" gives a new mark. This holds in Operate too, and after any change to the drawing or the steps. A mark in an older saved room takes its own step's pools and valves as the room is opened, and keeps them.
2. **An isolation lists normally stopped pumps and dosers too,** if one is the part, or is shut in with it, or couldn't safely be running. For that last test, the page closes the listed valves, stops the normally running machines that it lists, opens the machine's own isolating valves apart from the listed ones, and starts it. Any fault lists it. Isolations that were already saved keep their steps.
3. **Dirty water to the pool is a fault, which no mark excuses.** A filter is being washed while water moves backward through it, or moves through it under a mark of rinsing it. It's a fault if moving water reaches a pool and the last filter on its way is being washed. It's also one if a running pump sends water to a filter that's being washed, and to a pool through no filter. A way ends at the first pool that it reaches. "It's meant" isn't offered, in Operate or at a step, where its mark would clear the dirty water that's shown there.
4. **A procedure that ends with a pool draining doesn't pass,** under any mark. Its steps keep their ticks. The verdict names the pool, unless it has a failing step to report. While it's being recorded, it's shown as unfinished.
5. **Pipes that meet at a drain are joined,** as at a tee. For an air gap, draw two drains.
6. **A work step passes only while its part is isolated.** It switches nothing, and is otherwise like any step. It has the fault "Not isolated", which no mark excuses, unless the valves that are closed then cut every drawn path between the part and any other pool or drain, and no pump or doser that they shut in with it is running. A normally closed valve counts, and the part itself doesn't. A passing work step lists what to lock off: the closed valves at the edge of the shut-in pipework, and the pumps and dosers within it. In Practice, "Do the work" is accepted only when a work step is next, and no step changes places across one.
7. **A repair plan isolates its part, and ends in normal running.** Its steps are a changeover, then Isolate's list as if the changeover were normal running, the work, and each earlier step that changed anything undone, last first. A changeover opens normally closed valves and then starts normally stopped pumps, and never switches the part, a listed valve, a seized valve or a doser.
8. **A plan keeps the pools running** if it passes, each normally filtered pool but the part is filtered after every step, and no step has one pool's water reaching another unless normal running has. A pool is filtered while water that leaves it goes forward through a filter and comes back, without passing another pool. The plan has the changeover with the fewest switches that does this, from none up to four. If there's none, it has no changeover, and the page names the pools that go unfiltered. If the search gives up, the page says that, and not that there's no way. The page doesn't say that a plan keeps the pools running when no pool but the part is normally filtered.
9. **A seized valve is stuck in its normal position,** in every tab and at every step. A click on it switches and records nothing, and the page says that it's seized. In Practice that click is a slip. A step or a start that asks for its other position has the fault "Seized valve", which no mark excuses, and the valve stays put. A step that asks for the position it's stuck in is fine, and says "seized shut" or "seized open" in a plan, in a procedure and in print. Saved steps aren't rewritten. It can be worked on like any part, which doesn't clear the flag.
10. **No list or plan that Isolate offers asks anyone to turn a seized valve.** One that's seized open is left off the list, which goes on to the valves beyond it, or else the page says that none can isolate the part. One that's seized shut stays on the list, shown as "seized shut", since it still needs a lock.
11. **A pool is open water.** A pump never moves water in a circuit that it meets only at a pool.
12. **A pool's two dots are one body of water,** so which of them a pipe is on changes no fault, list or plan. They count as one joint for a mark's dead ends. A path to a drain may go through other pools, and then each of them is draining. A saved mark keeps its pools and valves, so one that misses such a pool fails until "It's meant" is pressed again.
13. **Where several filters would do, "It's meant" names the one nearest the drain** along the water's way, whichever was drawn first. A backwash comes before a rinse, and a saved mark keeps its filter.
14. **A pipe is drawn round every part,** tees and drains included, and touches its own two only at its ends. Where the parts leave no way round, Draw warns of it, naming the pipe's ends and the part that it crosses.

## Using it

- **Operate.** Click valves, pumps and dosers. Moving water is colored, and any fault is named at once. A part goes back to its normal position if it's changed in Draw.
- **Procedures.** Play one, or press Record and click its steps in order. Steps can be reordered, given notes and printed as a checklist. If a step is supposed to drain, press "It's meant". To record the job itself, press "Add a work step" and click any part.
- **Practice.** Do a procedure from memory. A wrong click shows what it would have done. Valves that follow one another can be done in any order that still passes. But the plant has to be just as it was recorded at each step that's meant to drain, and wherever a run of valves turns from going out to coming back, as when two are closed for a job and then reopened. At a work step, press "Do the work".
- **Isolate.** Click a part to see what to stop and which valves to close, and save that as a procedure. If the drawing or its steps change so that its valves no longer cut every path to the part, it's marked out of date, and can't be practiced. "Plan the repair" lays out the whole job, with any changeover and the way back, and that can be saved as an ordinary procedure.
- **Draw.** Add parts, drag them, and join their dots with pipes. A part that's put on a pipe is cut into it. Pipes that only cross aren't joined. An arrow key moves a part to the next cell that has room. A valve's "Seized" switch marks it in every tab, with a cross and the word.

The Plant room menu saves everything to a file, opens one, or starts a blank sheet. Undo takes back the last change to the drawing or the procedures, whichever tab is showing, and lasts until a reload or a save in another browser tab. Press ? for the keys.

## The rules

### Proved

These hold for every drawing and every lineup, which is the position of all the valves, pumps and dosers. They share three limits:

- They're about the answers that the page works out. That it draws and words them rightly is only tested, and the proofs don't rule out a panic or a hang.
- They take each kind of part to be as part.stet describes it.
- **Where water is pushed isn't proved.** A pressure model decides that, and blocked pumps, dosing without flow, dirty water and "keeps the pools running" all rest on it.

**Water**

- **Water never crosses a closed valve, or goes backward through a one-way valve.** It keeps to what's drawn. Wherever it moves, it has an open path from a pool, and one on to a pool or a drain. The diagram is given exactly that water to color. (flow.stet, scene.stet)
- **No water moves in a dead leg or a closed loop.** That's any open pipework that's joined to the pools and drains by one joint at most, other than a pool's dot. A pump or a doser that's running in one, or with no open path in or out, is always a fault. (loops.stet, flow.stet, faults.stet)
- **If the pressure model pushes water along a whole open route** from a pool to a pool or a drain, all of that route flows, and no pump or doser on it is blamed. (flow.stet, faults.stet)

**Faults and marks**

- **A lineup has just these faults:** a running pump or doser with no water moving through it, an open path from a pool to a drain that the mark doesn't excuse, and dirty water as in rule 3. The warning is given such a path, or a filter that's being washed. (faults.stet, washing.stet)
- **A pool is draining if it has an open path to a drain, or to either dot of a pool that's draining.** (faults.stet)
- **A mark excuses only the pools that could drain when it was given,** however the drawing and the lineup have changed since. "Draining the pool" also excuses only the valves that were open then. Any other valve on an open path to a drain is a fault, unless it opens only onto a dead end. (faults.stet, detours.stet)
- **A recorded click never makes a mark.** A new step has the mark of the one before, or none. (procedure.stet)
- **"It's meant" never clears its own step's dirty water.** What was shown is still dirty water under the new mark. It's held back only where the warning blames the filter that the old mark is rinsing, and the new mark would end that rinse. That Operate gives the same mark, and that the button is hidden, is only tested. (faults.stet, procedure.stet)
- **Otherwise it clears its own step's draining fault, and gives no other step one.** It changes only marks, from its own step on, and the only mark that it gives is the one for its own step's lineup. It offers "draining the pool" only if no single backwash or rinse would do, and a rinse only if no backwash would. Water can go on from the filter that it names to a drain, through no other that would do as well. (procedure.stet, faults.stet)

**Procedures**

- **A procedure passes just when** neither its start nor any step has a fault, and it ends with no pool open to a drain. Besides a lineup's faults, those are a part that has left the drawing, work on a part that isn't isolated, and asking for a seized valve's other position. (procedure.stet)
- **Each step's picture is the lineup that the steps so far have left.** Its tick or warnings are for that lineup and that step's own mark. (procedure.stet)
- **A seized valve is in its normal position in every picture of a procedure,** whatever the start and the steps ask for. They have the fault "Seized valve" just when they ask for its other position, under any mark. In a procedure that passes, every part goes where it's asked to. (lineup.stet, procedure.stet)
- **A work step is "Not isolated" just when a drawn path to its part is uncut, or a pump or a doser that's shut in with it is running,** under any mark. Its warning is given such a path, or else exactly those machines. It switches nothing. Its list to lock off has exactly the closed valves at the edge of the shut-in pipework, and the pumps and dosers within it. (work.stet, procedure.stet)

**Isolations and plans**

- **An isolation list cuts every drawn path between the part and any other pool or drain.** It has only the nearest valves that aren't seized open, and never the part itself. When the answer is that none can, there is such a path with no other valve that can be closed. (isolation.stet)
- **The list names every pump and doser that's shut in with the part,** normally running or not. (shutdown.stet)
- **A list that's saved as a procedure stops all of those, and ends with every listed valve closed.** It stops dosers, then pumps, and then closes valves. It opens and starts nothing. (shutdown.stet)
- **No step of a new list or plan asks for a seized valve's other position.** (isolation.stet, shutdown.stet, changeover.stet, repair.stet)
- **A saved isolation is out of date just when** its part has gone, or its steps never close enough valves at once to cut every drawn path to the part. Pumps and dosers don't count, so it stays in date if a new one is drawn that it doesn't stop. One that was recorded by hand, or saved by an older build, is never out of date. (shutdown.stet)
- **Every plan has a work step, has its part isolated there, and starts and ends in normal running.** (repair.stet)
- **A plan that's said to keep the pools running passes, and keeps every normally filtered pool but the part filtered throughout.** It sends no pool's water to another that doesn't normally get it. The pools that a plan names as unfiltered are exactly those, apart from the part, that lose their filtering at some step. (repair.stet, circulation.stet)

A list can still cause a fault on the way, and so can a plan that isn't said to keep the pools running.

**Practice**

- **A click is accepted only as part of an order that passes, and that ends in the recorded lineup.** If the order so far passes, the step that a hint gives is accepted. (drill.stet)
- **Only valves change places.** Work, and each step that's meant to drain, is done in the same lineup whatever the order. "Do the work" is accepted only when a work step is next, and its part is isolated. (drill.stet)

Practice first leaves out the steps that only confirm a position, and these rules are about the steps that are left. Those are proved to start and end as recorded, and to include every work step. That all the other steps are kept, in their order, is only tested.

**The drawing**

- **No edit to the drawing gives a new part an old part's id,** which is how a step names its part. No edit changes a part's kind, and every pipe joins two parts that exist. Undo, opening a file and a save in another browser tab aren't edits, and can bring an id back. A saved room is read only if its procedures name no id that a new part could be given. (plant.stet, room.stet)
- **Every pipe has a route, which lists each part that it touches anywhere but at its two ends.** That Draw warns of those, and that the route lists no others, is only tested. (routing.stet)

### Checked as the page runs

Each change to the plant room is tested as a saved room is when it's read, and isn't saved if it fails. That's what keeps a newly recorded step from naming an id that was never issued. (saved.stet)

A changeover that the search proposes is judged as a whole plan, and isn't shown unless it keeps the pools running. (repair.stet)

### Only tested

- **Whether water is pushed at all, along which of the open pipes, and which way.** A simple pressure model decides that (pressure.stet), so it has the last word on dirty water, and on a pump or a doser that isn't in a dead leg. On generated plants of up to 19 parts, the flow is compared with an exact model of the same physics (exact_flow.tests), each circuit has to flow as it would with nothing else on its pools, and a lone pump with an open way and no short circuit has to move water. Larger plants have only a few cases worked by hand.
- That a pipe touches a part only if it has no way round. That's compared with a flood of the free space, on generated drawings, and every pipe that can be added to the example is tried.
- That moving pipes between a pool's dots changes no mark, warning, list or plan.
- Where a run of valves turns round in Practice, that it accepts every other order that passes, and that leaving out the steps that only confirm a position leaves a procedure passing. In a run of more than eight valves, its search may give up and refuse an unusual order that would have passed.
- Which pumps and dosers outside an isolation have to be stopped, including the normally stopped ones that couldn't safely be running, and that no others are.
- **That a plan has the best changeover, or that there's none when the page says so,** which of the parts that aren't seized a changeover switches, and the order of a plan's steps. On generated plants of up to about 30 parts, with and without seized valves, the search is compared with trying every changeover in every order (repair.tests). Nine plants of about 100 parts have answers worked by hand (changeover.tests), and a plan for each took under a second in Chromium.
- That no step changes places across a work step in Practice, and that its locks alone keep a work step's part isolated.
- That a click on a seized valve records no step and is a slip in Practice, and that a plan with no other pool to keep running isn't said to keep any.
- That a sound room reads back as it was saved, and that very large ids cause no panic.
- That an older room's marks take their own steps' pools and valves, and that none of its valves is seized.
- That Operate keeps and drops its mark as a recording does, and that Operate and Isolate let go of a part whose id has come to mean another.
- That "It's meant" reaches all the steps that it should, which of several paths a warning shows, which color the water gets, which way round a pipe goes, reordering steps, Undo, and all that the page draws and says, including which lineup each tab shows.

## Where the brief was silent

- The plant room is below its pools, so any open path to a drain counts as draining, even through a stopped pump. All pools are at one level.
- Draining is unintended unless the step says otherwise. "Backwashing F1" allows only paths that go backward through F1, and "rinsing F1" only those that go forward. "Draining the pool" allows any path by its own valves. A mark carries on from click to click until its own pools stop draining. So a click that drains another pool is a fault, and taking that click back mends it. In Operate, any change to the drawing ends the mark. A procedure can't start while draining.
- For a mark, a valve opens onto a dead end if water can get from it to a drain only by going back through a joint that it had to pass on its way there. That includes a closed loop, and a branch that a one-way valve shuts off. Among several one-way valves or running pumps, the page may also count a path that crosses itself.
- Water that only goes round a closed loop isn't flow, even if the loop hangs from a tee or a drain that a stream runs through. A side stream between two tees is flow, and so is a loop with both ends on one dot of a pool. An end with no pipe is capped.
- There's one warning of draining and one of dirty water at a time, however many paths there are. The outline of dirty water runs to the pool from the filter, or else from the pump.
- A pump with an open way can still be blocked, if other pumps hold it back or all of its water comes straight back to it.
- A saved room is refused if its parts overlap or share a tag, a step names a part that never existed, anything but a valve is seized, or its ids have run past 2^53. The page then shows the example, and offers to save the refused room to a file until the first change replaces it.
- Isolation trusts neither one-way valves nor stopped pumps, and cuts paths from drains as well as pools. So the last valve before a drain can't be isolated. A normally running machine is listed only if it's shut in or would lose its flow. A fault that's there anyway lists every normally stopped one, since any fault does.
- **Ties between changeovers** of the same size go to the one with the part that was drawn first, then the next, and so on. Its valves, and then its pumps, are switched in the order that they were drawn. If that order wouldn't keep the pools running, it's the first one that would.
- The search for a changeover stops after a fixed amount of work, so a drawing gets the same plan on any device. It gives up when many changeovers look possible from the pipework and then fail, such as a cross-connection that mixes two pools, in a circuit with some 15 or more other bypasses.
- One pool's water reaches another if it's moving there, and a way ends at the first pool that it reaches. A plan may do that only from and to the same pools as normal running. If normal running has a fault, no plan keeps the pools running.
- A saved plan doesn't remember that it kept the pools running. After a change to the drawing it's checked like any procedure, so plan it again to see that.
- In Practice, each press of "Do the work" that's out of turn is a slip. Its warning is about the next work step's part, or the last one's if the work is done.
- Each click on a seized valve in Practice is a slip, even straight after another. Changing a seized valve's normal position in Draw changes where it's stuck.
- A valve that's seized open is named under "Shut in along with it", or as the reason that nothing can isolate the part. A saved isolation that closes it fails, and is out of date unless its other valves still cut every path.
- For rule 2, a machine's own isolating valves are those on its own list, which goes past any that's seized open. One that's seized shut isn't opened, so a standby pump behind it is listed.
- Pipes run on a grid of half cells, and stay on the sheet. So a dot that's hard against another part has no way round, unless its pipe goes straight to that part's dot. Nor has a dot on the sheet's edge, whose pipe crosses its own part. Draw's banner names the first such pipe, and its panel lists them all.
- There are no flow rates, pressures or times. It's a training aid, and is only as right as its drawing.

## Known limits

- **The page knows of a rinse only by its mark.** Replacing that mark while there's no warning of dirty water still ends the rinse, and from then on the filter's water counts as clean. That includes the later steps that the new mark reaches, which can lose their warnings.
- **A saved isolation doesn't go out of date when it misses a pump or a doser** that's drawn later. It still passes, though a work step at its end would be "Not isolated". (REVIEWS.md, question 2)
- **Isolate doesn't warn when following its list causes a fault.** A list is checked only once it's saved as a procedure, or planned. (Question 3)
- **Practice doesn't ask for the steps that only confirm a position,** so a trainee isn't taught to make sure of a standby pump or a normally closed valve. (Question 4)
- **A very small flow counts as none.** So the far end of a manifold with about 20 branches side by side, or 14 that run to a drain, is shown still, and a doser there gets a false "Dosing without flow". (Question 6)
- **A pool that's filtered by way of a balance tank doesn't count as filtered,** since a tank can only be drawn as a pool. Its plans use no standby pump or bypass, and stop the plant without saying that a pool goes unfiltered. (Question 7)
- **"Draining the pool" isn't offered where a backwash or a rinse would fit.** So dumping some filtered water while the plant runs can only be marked as a rinse, which makes it dirty water. (Question 8)
- **A part that's removed drops out of a procedure's start without a fault.** Only a step that names it fails. (Question 9)
- **Where a valve's name is written across its neighbor, a click there switches the named valve.** (Bug 5)
- **A sheet that's packed tight is slower to draw.** With about 100 parts and most of their pipes hemmed in, finding the routes takes about half a second in Chromium, each time that the drawing or the tab changes.

## The code

In site/src, rules/ has no vars or views, diagram/ draws a plant, and modes/ has the five tabs.

It uses Stet's look, icons, tabs, menus, dialogs, toasts, tooltips, shortcuts, uploads, sortable, zoomable and undo. It leaves out extra/panes, since the side panel needs only one width and moves under the diagram on a phone.
