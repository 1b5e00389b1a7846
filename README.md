# semset
Sets of semaphores that a simulated task changes in one indivisible step, with automatic undo when the task dies.
