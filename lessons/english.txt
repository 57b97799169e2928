DEFINE man on = pressure within 5
LABEL es man on = ¡te llegan!
LABEL pt man on = ladrão!
LABEL fr man on = ça vient !
DEFINE time = no pressure within 8
LABEL es time = ¡solo!
LABEL pt time = tem tempo!
LABEL fr time = seul !
DEFINE switch it = pressure within 8 and open across
LABEL es switch it = ¡cambia de banda!
LABEL pt switch it = vira o jogo!
LABEL fr switch it = renverse !
DEFINE on your left = open left within 20
LABEL es on your left = ¡a tu izquierda!
LABEL pt on your left = na esquerda!
LABEL fr on your left = à gauche !
DEFINE on your right = open right within 20
LABEL es on your right = ¡a tu derecha!
LABEL pt on your right = na direita!
LABEL fr on your right = à droite !
DEFINE go back = pressure ahead and no open ahead and open behind
LABEL es go back = ¡atrás!
LABEL pt go back = volta!
LABEL fr go back = derrière !
DEFINE offside = offside
LABEL es offside = ¡fuera de juego!
LABEL pt offside = impedido!
LABEL fr offside = hors-jeu !
