
4203335687 18575 28 2 5030
