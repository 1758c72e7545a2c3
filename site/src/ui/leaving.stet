// Moving to another screen from code, which has to ask about unsaved work as a link does.
