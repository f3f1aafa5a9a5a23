# Version Stamp Translator

`stamp` translates semantic versions into the forms that installers and stores accept, and catches
any translation that would put releases out of order.
