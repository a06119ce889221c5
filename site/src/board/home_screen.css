.hero { align-items: center; --column-width: 22rem }
h1 { font-size: clamp(2.4rem, 5.5vw, 4rem); line-height: 1.1 }
.intro { max-width: 28rem; font-size: 1.15rem }
