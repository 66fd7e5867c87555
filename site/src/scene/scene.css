.scene { overflow-x: auto; background: #243552 }
svg { display: block; width: 100%; user-select: none }
