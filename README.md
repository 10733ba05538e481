# stepcheck

Checks a written algebraic derivation line by line, and says where it went wrong.
