# Reviews

These are as they were written. Bugs 1 to 4 have since been fixed, and every question has been settled. README.md gives what's left as known limits.

## 2027-01-08, at 306dd2c

I read the rules, their claims and the five tabs, and drove the page from tests that aren't committed, some in Chromium. I tried second circuits and second pools, marks that change partway, saved isolations after a change to the drawing, seized valves, damaged files, full storage and 300 random steps. On 857 generated repairs, about half with seized valves, each plan was the one that trying every changeover gives. On a full sheet with a 40-step procedure, a click took 0.2 s with three ordinary circuits, and 3 to 4 s with 32 one-way valves side by side.

I found two bugs, both in how a pool's two dots behave. Neither is about seized valves.

### Bug 1. One circuit's pump drives water round another circuit on the same pool

This hides dosing without flow, gives a wrong plan, and raises a false alarm.

**a. A missed fault.** In the example, add a pump P3 and a doser D2, both normally running. Pipe Main pool's outlet to P3, P3 to D2, and D2 to Main pool's inlet. In Operate, stop P3.

- Right: "Dosing without flow" for D2. Both ends of its pipe are in the same pool, and its only pump is stopped. SPEC.md says that the page catches this.
- Seen: "No faults", with water drawn moving through D2 and the stopped P3. A recorded procedure whose one step is "Stop P3" passes. The fault shows only once P1 is stopped too.

**b. A wrong plan.** In the example, add a normally running pump P3 for a water feature. Pipe Main pool's inlet to P3, and P3 to Main pool's outlet. Plan the repair of P1.

- Right: the plan starts P2 before it stops P1, as it does without P3. Nothing else can push water through F1 and D1.
- Seen: "This plan keeps the pools running" and "Passes", for open V4, open V5, stop P1, close V2, close V3, work on P1, and back. P2 is never started, and D1 doses all through the repair. Stopping P1 in Operate gives "No faults" too.

**c. A false alarm.** On a blank sheet, draw two circuits from one pool's outlet to its inlet, with everything normally open or running: V1, P1, V2, F1, D1, and V3, P2, V4, F2, D2. Stop D2 and P2.

- Right: no faults, and the second circuit is still.
- Seen: "Dirty water to the pool. F2 is being washed into Pool." The plan for P2 fails at steps 2 and 7, and says that no changeover keeps the pools running.

A pool has only two dots, so two circuits can't help sharing them. README.md treats pipes on a pool's dot as open to the pool, and not as meeting at a tee: a loop on one dot is flow, and "a way ends at the first pool that it reaches".

### Bug 2. A pool can be emptied through another pool, under that pool's mark

In the example, add a pool Spa, and normally closed valves V15 and V16. Pipe T1 to V15, V15 to Spa's inlet, Spa's outlet to V16, and V16 to Drain. In Operate, open V16, press "It's meant: draining the pool", and open V15.

- Right: "Unintended draining". The pools are at one level, so Main pool now empties through Spa. By rule 1, the mark covers neither Main pool nor V15.
- Seen: "No faults". But if V16 is piped from Spa's inlet, the same clicks give "Unintended draining. Main pool is open to Drain through V1, V15 and V16". So the answer depends on which dot was clicked.
- With V15 piped from T2, P1 pumps Main pool into the draining Spa. The recorded procedure "open V16 (meant), open V15, close V15, close V16" passes.

### For the owner to decide

Each of these follows README.md or the claims, and could still hurt someone.

1. **Should "It's meant" be able to clear a dirty-water warning?** In the example, click D1, P1, V7 and V10, press "It's meant: rinsing F1", start P1, and open V7. The page warns of draining, and that "F1 is being washed into Main pool". Press "It's meant: draining the pool", and it says "No faults" of the same water. Rule 3 counts a rinse only under a mark of rinsing, but Help says "Saying that it's meant never excuses this".
2. **Should a saved isolation go out of date when it misses a pump?** Save the list for Main pool, and then add P3 as in bug 1b. The procedure still passes and isn't out of date, though a work step at its end gets "Not isolated. P3 is still running."
3. **Should Isolate warn when following its list causes a fault?** Draw Pool1, V1, P1, V2, F1, T1 and back to Pool1, and Pool2, P2, T1, all open or running. The list for P1 says to stop P1 and close V1 and V2, with no warning. Only once it's saved or planned is it checked, and then step 1 has "Dirty water to the pool".
4. **Should Practice ask for the steps that confirm a position?** Save the list for F1, which has eight steps. Clicking D1, P1, V6 and V7 is "A clean run", so a trainee never learns to make sure of P2, V8, V9 and V10.
5. **Should a step say that its valve is seized shut?** Flag V9. The plan for F1 has "Close V9 Backwash inlet" and "Lock off V6, V7, V8, V9 and V10", and never says that V9 is seized. Someone who follows it may try the handle.
6. **Is a false alarm on a long manifold acceptable?** A doser on the last of 20 branches side by side gets "Dosing without flow". With 18 it doesn't.

## 2027-01-08, at e7910aa

This review looked where the one above didn't: what the diagram draws and where a click lands, filters in series, a balance tank, printing, touch and keys. I drove the page in Chromium, from tests that aren't committed. I found three more bugs. Bugs and questions are numbered on from those above, which are all still open.

These held up: a 72-step checklist printed to PDF in dark mode, drawing by touch at a phone's size, keys pressed behind a dialog or a menu, odd text through a reload, removing a step and recording it again, undoing two replaced rooms, a second tab that deletes what's being recorded, and recording while storage is full. On 797 generated plants with no fault in normal running, none of 3,479 isolation lists ended with a pump or a doser running dry.

### Bug 3. With two filters in series, a rinse is put down to the wrong filter

"It's meant" offers to rinse whichever filter was drawn first, and there's no way to name the other. So dirty water is missed, or reported when there's none.

**a. A missed fault.** In the example, cut a filter F2 into the pipe from V7 to T8, and a one-way valve into the pipe from T9 to D1. Give F2 a rinse valve: a normally closed V15, piped between T8 and T7. Record "open V15", press "It's meant", and record "close V15". The pump runs and the pool's return stays open throughout.

- Right: "It's meant: rinsing F2", and then "Dirty water to the pool", by rule 3. V15 is at F2's outlet, and F2 is the last filter on the way to the pool. Without F2, opening the same V15 and pressing "It's meant" does give that fault, for F1.
- Seen: the only button is "It's meant: rinsing F1". The page then says "No faults. Water is going through F1 and through F2 to Main pool and Drain", and the procedure passes. Its step reads "Meant to be rinsing F1".

**b. A false alarm.** On a blank sheet, draw F1 before F2, and pipe Pool, V1, P1, F1, T1, V2, F2, T2, V3, T3, NRV1, Pool. Add a bypass T1, V4, T3, and a rinse line T2, V5, Drain. All but V5 are normally open or running. In Operate, close V3, open V5 and press "It's meant".

- Right: no faults. F2's water goes only to the drain, and the pool gets F1's through the bypass.
- Seen: "It's meant: rinsing F1", and then "Dirty water to the pool. F1 is being washed into Pool."
- The same pipework with F2 drawn first gives "rinsing F2" and "No faults". Going on to close V4 and open V3 is then rightly "Dirty water", where with F1 drawn first it's "No faults".

### Bug 4. The diagram shows water running through a closed valve

In the example, lay one pipe from T5 to T9, and go to Operate.

- Right: the pipe is drawn clear of the parts that it doesn't join. SPEC.md says that water never crosses a closed valve, and the picture is what a trainee learns from.
- Seen: the pipe is drawn along V9's own pipe, in at one end of V9 and out at the other. So colored, moving water runs straight through V9, which is shown closed, under "No faults". The pipe seems to start at V9, so Isolate's list for F1, which rightly has V12, V13 and V14, doesn't match the picture either.
- A pipe from T6 to V13's outlet likewise carries water across the closed V8. Of the 1,480 single pipes that can be added to the example, 49 are drawn through the middle of a part that they don't join. Many of those parts are tees or the drain, where it looks like a joint. Draw gives no warning, and a route can't be moved by hand.

The flow that's worked out is right, and only the picture is wrong.

### Bug 5. A click on one valve switches its neighbor

In Draw, put a valve V15 on an empty part of the sheet, and then V16 two cells to its left. Turn both upright, as on a manifold, and type "Shallow end return" under "What it's for" for V16. In Operate, click the lower half of V15's symbol.

- Right: V15 closes, since that's the valve that was clicked.
- Seen: V16 closes, and V15 stays open. V16's name is written across V15, and a click anywhere on that line of text goes to V16, starting just below V15's middle.

### For the owner to decide

7. **Should a pool that's filtered by way of a balance tank count as filtered?** A tank can only be drawn as a pool. In the example, replace the pipe from Main pool to V1 with Main pool, Tank, V1. Operate says "Water is going through F1 to Main pool", but by rule 8 neither pool is filtered. So the plan for P1 never starts P2, and the plan for H1 never opens V13. Each stops the whole plant and says "Passes", with no word that a pool goes unfiltered.
8. **Should a supervisor be able to say "draining the pool" when a rinse would also fit?** In bug 3a without F2, V15 could be a valve for dumping some filtered water while the plant runs. The only mark on offer is "rinsing F1", which makes it dirty water, so that job can't be recorded as passing.
9. **Should a procedure fail when a part in its start is removed?** Record "Stop D1" from a start with V13 open, and remove V13. The procedure still passes, and now reads "Begin from normal running". A step that names a removed part fails with "Missing part". So replacing a valve silently drops it from the start of a checklist.
